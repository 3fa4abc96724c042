// Uses the library directly: fits a tool, and asks about a pick before it makes one.
import ledger { Ledger, Tool }
import ledger/loads { Entry, Offset }

fn main() {
  plate = Entry { grams: 600, offset: Offset { x: 0, y: 0, z: 10 } }
  casting = Entry { grams: 1500, offset: Offset { x: -120, y: 0, z: 140 } }

  // This fails if a component's or a pocket's name is repeated, and says which.
  gripper = Tool.new(components: [("plate", plate)], pockets: ["left"])

  var wrist = Ledger.new(600_000)
  wrist.change_tool(gripper)

  planned = wrist.check_pick("left", casting) catch refusal {
    Console.print("refused: {refusal}")
    return
  }

  Console.print("the wrist would carry {planned.grams} g")
  wrist.pick("left", casting)
  wrist.release("left")
  Console.print("after the release it carries {wrist.totals.grams} g")
}
