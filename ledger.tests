import big
import ./loads { Grams, Millimetres }

fn at(grams: Grams, x: Millimetres, y: Millimetres = 0, z: Millimetres = 0) -> Entry {
  Entry { grams, offset: Offset { x, y, z } }
}

fn totals(grams: Int, x: Int, y: Int = 0, z: Int = 0, inertia: Int = 0) -> Totals {
  Totals { grams, moment: MassMoment { x, y, z }, inertia: big.Integer.from_int(inertia) }
}

fn tool_of(components: [Entry]) -> Tool {
  var tool = Tool { pockets: Set.of(["a", "b", "c"]) }
  for index, entry in components { tool.components["component {index}"] = entry }
  tool
}

test "a tool change replaces the old tool's load" {
  var ledger = Ledger.new(1000)
  expect ledger.totals == totals(0, 0)
  ledger.change_tool(tool_of([at(10, 1, 2, 3), at(20, -4, 5, 6)]))
  expect ledger.totals == totals(30, -70, 120, 150, inertia: 870)
  ledger.change_tool(tool_of([at(5, 7)]))
  expect ledger.totals == totals(5, 35, inertia: 245)
}

test "a tool that's too much for the wrist is refused" {
  var ledger = Ledger.new(1000)
  ledger.change_tool(tool_of([at(10, 100)]))
  before = copy ledger
  expect ledger.change_tool(tool_of([at(7, 143)])) fails :over_limit(MassMoment { x: 1001, .. })
  expect ledger == before
}

test "a tool is judged with its counterweight" {
  expect Ledger.new(0).check_tool_change(tool_of([at(10, 500), at(50, -100)]))
    == totals(60, 0, inertia: 3_000_000)
}

// Its tool weighs 100 g and is balanced, and it has the pockets a, b and c.
fn gripper(limit: Limit) -> Ledger {
  var ledger = Ledger.new(limit)
  ledger.change_tool(tool_of([at(100, 0)]))
  ledger
}

test "a pick may reach the limit, but not pass it" {
  var ledger = gripper(500)
  ledger.pick("a", at(10, 30))
  expect ledger.check_pick("b", at(10, 0, 40)) == totals(120, 300, 400, inertia: 25_000)
  ledger.pick("b", at(10, 0, 40))

  before = copy ledger
  expect ledger.pick("c", at(1, 0, 0, 1)) fails :over_limit(MassMoment { x: 300, y: 400, z: 1 })
  expect ledger == before
}

test "a pick needs an empty pocket, and a tool change needs an empty tool" {
  var ledger = gripper(500)
  ledger.pick("a", at(1, 1))
  expect ledger.pick("a", at(1, 1)) fails :pocket_full
  expect ledger.pick("d", at(1, 1)) fails :no_such_pocket
  expect ledger.change_tool(Tool {}) fails :holding_parts
  expect ledger.totals == totals(101, 1, inertia: 1)
}

test "parts can be released in any order" {
  var ledger = gripper(500)
  ledger.pick("a", at(10, 1, 2, 3))
  ledger.pick("b", at(20, -4, 5, 6))
  ledger.release("a")
  expect ledger.totals == totals(120, -80, 100, 120, inertia: 820)
  expect ledger.release("a") fails :pocket_empty
  expect ledger.release("d") fails :no_such_pocket
  ledger.release("b")
  expect ledger == gripper(500)
}

test "parts that balance each other can only be released together" {
  var ledger = gripper(10)
  ledger.pick("a", at(1, 10))
  ledger.pick("b", at(1, -20))
  ledger.pick("c", at(1, 20))
  ledger.release("a")

  before = copy ledger
  expect ledger.release("b") fails :over_limit(MassMoment { x: 20, .. })
  expect ledger.release("c") fails :over_limit(MassMoment { x: -20, .. })
  expect ledger == before

  ledger.release_all()
  expect ledger == gripper(10)
}
