#!/bin/sh
# Uses the library as an integrator would, from a project of their own. It runs in an empty folder.
set -eu

library=$(cd "$(dirname "$0")/.." && pwd)
stet new app tool empty
cd app
stet add "$library" cell/ledger

# Every type, call and field that README.md offers can be reached from there.
cat > src/main.stet <<'END'
import cell/ledger { Ledger, Refusal, RepeatedName, Tool }
import cell/ledger/loads {
  Entry, Grams, Limit, Millimetres, Offset, OwnInertia, Percentage, Ratings, Totals,
}

fn show(totals: Totals) {
  Console.print("{totals.grams} g, {totals.moment.x} {totals.moment.y} {totals.moment.z}")
}

fn main() {
  limit = Limit.of(500) else panic("it's in range")
  grams = Grams.of(10) else panic("it's in range")
  x = Millimetres.of(30) else panic("it's in range")
  plate = Entry { grams, offset: Offset { x, y: 0, z: 0 } }
  part = Entry { grams, offset: Offset { x: 0, y: 40, z: 0 } }
  tool = Tool.new([("plate", plate)], ["a", "b"])
  by_hand = Tool { components: Map.of_pairs([("plate", plate)]), pockets: Set.of(["a", "b"]) }
  Console.print("the same by hand: {tool == by_hand}")
  _ = Tool.new([("cup", plate), ("cup", part)], []) catch RepeatedName(repeated) {
    if repeated is :component(name) { Console.print("{name} is repeated") }
  }

  var wrist = Ledger.new(limit)
  show(wrist.check_tool_change(tool))
  wrist.change_tool(tool)
  show(wrist.check_pick("a", part))
  wrist.pick("a", part)
  wrist.pick("b", part) catch Refusal(refusal) {
    if refusal is :over_limit(moment) { Console.print("refused at y = {moment.y}") }
  }

  Console.print("{wrist.parts.size} of {wrist.tool.pockets.size} held, within {wrist.limit}")
  show(wrist.check_release("a"))
  wrist.release("a")
  wrist.pick("b", part)
  wrist.release_all()
  show(wrist.totals)

  var rated = Ledger.new(limit, Ratings { payload: 15, inertia: 20_000 })
  rated.change_tool(tool)
  Console.print("{rated.totals.inertia.to_int() else -1} = {rated.totals.inertia.to_big()} of {rated.ratings.inertia else 0} g*mm^2")
  own = OwnInertia.of(7) else panic("it's in range")
  rated.pick("a", Entry { ..part, own }) catch Refusal(refusal) {
    if refusal is :over_ratings(over) {
      if over.grams is some(figure) { Console.print("refused at {figure} g") }
      if over.moment is some(moment) { Console.print("refused at y = {moment.y}") }
      if over.inertia is some(figure) { Console.print("refused at {figure} g*mm^2") }
    }
  }

  share = Percentage.of(60) else panic("it's in range")
  Console.print("{share}% would be {wrist.check_limit_change(share)}")
  wrist.change_limit(share)
  Console.print("within {wrist.limit} of {wrist.full_limit}, and {wrist.tool_moment.x} when empty")
  wrist.change_limit(50) catch Refusal(refusal) {
    if refusal is :load_over_new_limit(moment, most) { Console.print("{moment.x} is over {most}") }
  }

  wrist.pick("a", Entry { grams, offset: Offset { x: -30, y: 0, z: 0 } })
  wrist.change_limit(50) catch Refusal(refusal) {
    if refusal is :tool_over_new_limit(moment, most) { Console.print("{moment.x} when empty is over {most}") }
  }
}
END

stet run src/main.stet > printed
diff - printed <<'END'
the same by hand: true
cup is repeated
10 g, 300 0 0
20 g, 300 400 0
refused at y = 800
1 of 2 held, within 500
10 g, 300 0 0
10 g, 300 0 0
9000 = 9000 of 20000 g*mm^2
refused at 20 g
refused at 25007 g*mm^2
60% would be 300
within 300 of 500, and 300 when empty
300 is over 250
300 when empty is over 250
END

# Callers copy the example, so it has to run as it is, and refuse a name that's listed twice.
run_example() {
  sed -e 's|^import ledger|import cell/ledger|' -e "$1" "$library/demo/library.stet" > src/main.stet
  stet run src/main.stet
}

run_example '' > printed
diff - printed <<'END'
the wrist would carry 2100 g
after the release it carries 600 g
END

expect_repeat_refused() {
  if run_example "$2" > printed 2> error; then
    echo "the example allowed a second $1: $(cat printed)"
    exit 1
  fi

  grep -qF -- "$1" error || { echo "expected $1 in the error, but got: $(cat error)"; exit 1; }
}

expect_repeat_refused 'component named plate' 's|("plate", plate)|&, &|'
expect_repeat_refused 'pocket named left' 's|\["left"\]|["left", "left"]|'
