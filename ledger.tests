import ./loads { Grams, Millimetres }

fn at(grams: Grams, x: Millimetres, y: Millimetres = 0, z: Millimetres = 0) -> Entry {
  Entry { grams, offset: Offset { x, y, z } }
}

fn totals(grams: Int, x: Int, y: Int = 0, z: Int = 0, inertia: Int = 0) -> Totals {
  Totals { grams, moment: MassMoment { x, y, z }, inertia: Inertia.of(inertia) }
}

fn over(grams: i128? = none, moment: MassMoment? = none, inertia: Int? = none) -> Refusal {
  :over_ratings(Overload { grams, moment, inertia: inertia.map(n => Inertia.of(n)) })
}

fn tool_of(components: [Entry]) -> Tool {
  named = List.filled_by(components.size, index => ("component {index}", components[index]))
  Tool.new(named, pockets: ["a", "b", "c"])
}

// Its tool weighs 100 g and is balanced, and it has the pockets a, b and c.
fn gripper(limit: Limit, ratings: Ratings = Ratings {}) -> Ledger {
  var ledger = Ledger.new(limit, ratings)
  ledger.change_tool(tool_of([at(100, 0)]))
  ledger
}

// Returns why a pick is refused, having seen that asking says the same, and that nothing changes.
fn refusal_of(before: Ledger, part: Entry) -> Refusal? {
  var ledger = copy before
  ledger.pick("b", part) catch refusal {
    expect before.check_pick("b", part) fails refusal
    expect ledger == before
    return refusal
  }

  expect before.check_pick("b", part) == ledger.totals
  none
}

// --- Building a tool ---

test "a second cup is counted, or is refused by its name" {
  cup = at(8, 0, 0, 100)
  expect Tool.new([("cup", cup), ("cup", cup)], []) fails :component("cup")

  tool = Tool.new([("cup", cup), ("Cup", cup)], [])
  expect Ledger.new(1000).check_tool_change(tool) fails :over_limit(MassMoment { z: 1600, .. })
}

test "the first repeated name is given, and a component's comes before a pocket's" {
  cups: List<(Text, Entry)> = ["a", "b", "c", "b", "a"].map(name => (name, at(8, 0)))
  pockets: List<Text> = ["p", "q", "r", "q", "p"]
  expect Tool.new(cups, pockets) fails :component("b")
  expect Tool.new(cups[..3], pockets) fails :pocket("q")
}

test "distinct names give the same tool as a Map and a Set do" (cup: Entry, plate: Entry) {
  expect Tool.new([], []) == Tool {}
  expect Tool.new([("cup", cup), ("plate", plate)], ["cup", "left"]) == Tool {
    components: Map.of_pairs([("cup", cup), ("plate", plate)]),
    pockets: Set.of(["cup", "left"]),
  }
}

// --- Tool changes ---

test "a tool change replaces the old tool's load" {
  var ledger = Ledger.new(1000)
  expect ledger.totals == totals(0, 0)
  ledger.change_tool(tool_of([at(10, 1, 2, 3), at(20, -4, 5, 6)]))
  expect ledger.totals == totals(30, -70, 120, 150, inertia: 870)
  ledger.change_tool(tool_of([at(5, 7)]))
  expect ledger.totals == totals(5, 35, inertia: 245)
}

test "a tool that's too much for the wrist is refused" {
  var ledger = Ledger.new(1000)
  ledger.change_tool(tool_of([at(10, 100)]))
  before = copy ledger
  expect ledger.change_tool(tool_of([at(7, 143)])) fails :over_limit(MassMoment { x: 1001, .. })
  expect ledger == before
}

test "a tool is judged with its counterweight" {
  expect Ledger.new(0).check_tool_change(tool_of([at(10, 500), at(50, -100)]))
    == totals(60, 0, inertia: 3_000_000)
}

// --- Picks and releases ---

test "a pick may reach the limit, but not pass it" {
  var ledger = gripper(500)
  ledger.pick("a", at(10, 30))
  expect ledger.check_pick("b", at(10, 0, 40)) == totals(120, 300, 400, inertia: 25_000)
  ledger.pick("b", at(10, 0, 40))

  before = copy ledger
  expect ledger.pick("c", at(1, 0, 0, 1)) fails :over_limit(MassMoment { x: 300, y: 400, z: 1 })
  expect ledger == before
}

test "a pick needs an empty pocket, and a tool change needs an empty tool" {
  var ledger = gripper(500)
  ledger.pick("a", at(1, 1))
  expect ledger.pick("a", at(1, 1)) fails :pocket_full
  expect ledger.pick("d", at(1, 1)) fails :no_such_pocket
  expect ledger.change_tool(Tool {}) fails :holding_parts
  expect ledger.totals == totals(101, 1, inertia: 1)
}

test "parts can be released in any order" {
  var ledger = gripper(500)
  ledger.pick("a", at(10, 1, 2, 3))
  ledger.pick("b", at(20, -4, 5, 6))
  ledger.release("a")
  expect ledger.totals == totals(120, -80, 100, 120, inertia: 820)
  expect ledger.release("a") fails :pocket_empty
  expect ledger.release("d") fails :no_such_pocket
  ledger.release("b")
  expect ledger == gripper(500)
}

test "parts that balance each other can only be released together" {
  var ledger = gripper(10)
  ledger.pick("a", at(1, 10))
  ledger.pick("b", at(1, -20))
  ledger.pick("c", at(1, 20))
  ledger.release("a")

  before = copy ledger
  expect ledger.release("b") fails :over_limit(MassMoment { x: 20, .. })
  expect ledger.release("c") fails :over_limit(MassMoment { x: -20, .. })
  expect ledger == before

  ledger.release_all()
  expect ledger == gripper(10)
}

// --- The payload and the inertia limit ---

test "the mass, tool included, may reach the payload but not pass it" {
  ledger = gripper(500, Ratings { payload: 150 })
  expect refusal_of(ledger, at(50, 0)) is none
  expect refusal_of(ledger, at(51, 0)) == over(grams: 151)
}

test "parts that balance may reach the inertia limit but not pass it" {
  var ledger = gripper(500, Ratings { inertia: 2000 })
  ledger.pick("a", at(10, -10))
  expect refusal_of(ledger, at(10, 10)) is none
  expect refusal_of(ledger, Entry { ..at(10, 10), own: 1 }) == over(inertia: 2001)
}

test "a refusal has each rating that would be passed, and no other" {
  ledger = gripper(500, Ratings { payload: 150, inertia: 2000 })
  moment = MassMoment { x: 600, y: 0, z: 0 }
  expect refusal_of(ledger, at(60, 10)) == over(grams: 160, moment: moment, inertia: 6000)
  expect refusal_of(ledger, at(200, 3)) == over(grams: 300, moment: moment)
  expect refusal_of(ledger, at(30, 20)) == over(moment: moment, inertia: 12_000)
  expect refusal_of(ledger, at(60, 6)) == over(grams: 160, inertia: 2160)
  expect refusal_of(ledger, at(1, 0, 0, 600)) == :over_limit(MassMoment { x: 0, y: 0, z: 600 })
}

test "zero is a real rating, and an empty tool has to meet it" {
  tool = tool_of([at(1, 1), at(1, -1)])
  expect Ledger.new(0).check_tool_change(tool) == totals(2, 0, inertia: 2)

  (ratings, refusal) =
    each((Ratings { payload: 0 }, over(grams: 2)), (Ratings { inertia: 0 }, over(inertia: 2)))
  var ledger = Ledger.new(0, ratings)
  expect ledger.check_tool_change(tool) fails refusal
  expect ledger.change_tool(tool) fails refusal
  expect ledger == Ledger.new(0, ratings)
}

// --- Changes of limit ---

test "a share is of the full limit, and is rounded down" {
  (full, share, limit) = each(
    (1999, 50, 999),
    (1999, 100, 1999),
    (1999, 0, 0),
    (Int.max_value(), 99, 9_131_138_316_486_228_048),
    (Int.max_value(), 100, Int.max_value()),
  )

  var ledger = gripper(full)
  ledger.change_limit(10)
  expect ledger.check_limit_change(share) == limit
  ledger.change_limit(share)
  expect ledger.limit == limit and ledger.full_limit == full
}

test "a lowered limit judges tool changes, picks and releases, and outlasts them" {
  var ledger = gripper(1000)
  ledger.change_limit(50)
  expect ledger.change_tool(tool_of([at(1, 501)])) fails :over_limit(MassMoment { x: 501, .. })
  ledger.change_tool(tool_of([]))
  expect ledger.pick("a", at(1, 501)) fails :over_limit(MassMoment { x: 501, .. })
  ledger.pick("a", at(1, 500))
  ledger.pick("b", at(1, -501))
  expect ledger.release("a") fails :over_limit(MassMoment { x: -501, .. })
  ledger.release_all()
  expect ledger.limit == 500
}

test "a new limit may reach the present moment, but not go under it" {
  var ledger = gripper(1000)
  ledger.pick("a", at(10, 30, 40))
  ledger.change_limit(50)

  before = copy ledger
  refusal = Refusal.load_over_new_limit(MassMoment { x: 300, y: 400, z: 0 }, 490)
  expect ledger.check_limit_change(49) fails refusal
  expect ledger.change_limit(49) fails refusal
  expect ledger == before
}

test "a new limit can't go under the empty tool's moment, even while a part balances it" {
  var ledger = Ledger.new(1000)
  ledger.change_tool(tool_of([at(10, 60)]))
  ledger.pick("a", at(10, -50))

  before = copy ledger
  expect ledger.change_limit(59) fails :tool_over_new_limit(MassMoment { x: 600, .. }, 590)
  expect ledger.change_limit(9) fails :load_over_new_limit(MassMoment { x: 100, .. }, 90)
  expect ledger == before

  ledger.change_limit(60)
  ledger.release_all()
  expect ledger.totals.moment.is_within(ledger.limit)
}

test "the payload and the inertia limit aren't lowered" {
  var ledger = gripper(1000, Ratings { payload: 150, inertia: 2000 })
  ledger.change_limit(0)
  expect refusal_of(ledger, Entry { ..at(50, 0), own: 2000 }) is none
}
