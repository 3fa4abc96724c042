import ./loads { Grams, Millimetres, Offset }

fn at(grams: Grams, x: Millimetres, y: Millimetres = 0, z: Millimetres = 0) -> Entry {
  Entry { grams, offset: Offset { x, y, z } }
}

fn totals(grams: Int, x: Int, y: Int = 0, z: Int = 0) -> Totals {
  Totals { grams, moment: MassMoment { x, y, z } }
}

fn tool_of(components: [Entry]) -> Tool {
  var tool = Tool { pockets: Set.of(["a", "b", "c"]) }
  for index, entry in components { tool.components["component {index}"] = entry }
  tool
}

test "a tool change replaces the old tool's load" {
  var ledger = Ledger.new(1000)
  expect ledger.totals == totals(0, 0)
  ledger.change_tool(tool_of([at(10, 1, 2, 3), at(20, -4, 5, 6)]))
  expect ledger.totals == totals(30, -70, 120, 150)
  ledger.change_tool(tool_of([at(5, 7)]))
  expect ledger.totals == totals(5, 35)
}

test "a tool that's too much for the wrist is refused" {
  var ledger = Ledger.new(1000)
  ledger.change_tool(tool_of([at(10, 100)]))
  before = copy ledger
  expect ledger.change_tool(tool_of([at(7, 143)])) fails :over_limit(MassMoment { x: 1001, .. })
  expect ledger == before
}

test "a tool is judged with its counterweight" {
  expect Ledger.new(0).check_tool_change(tool_of([at(10, 500), at(50, -100)])) == totals(60, 0)
}
