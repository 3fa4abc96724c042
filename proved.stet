// Rules that span several calls. These functions are only here to be proved, for all arguments.

must be proved

import ./ledger { Ledger }
import ./loads {
  Entry, Offset, Percentage, inertia, inertia_of, mass, moment_x, moment_y, moment_z, within,
}

// The part that was just picked can always be released, and the ledger is then as it was.
pub fn release_undoes_pick(before: Ledger, pocket: Str, part: Entry) -> Bool {
  claim result

  var ledger = copy before
  ledger.pick(pocket, part) catch _ { return ledger.totals == before.totals }
  ledger.release(pocket) catch _ { return false }
  ledger.totals == before.totals and ledger.parts == before.parts
}

// If another part was picked in between, it's as if only that one had been.
pub fn release_keeps_a_later_pick(
  before: Ledger,
  first_pocket: Str,
  first: Entry,
  second_pocket: Str,
  second: Entry,
) -> Bool {
  claim if succeeds { result }

  var ledger = copy before
  ledger.pick(first_pocket, first)
  ledger.pick(second_pocket, second)
  ledger.release(first_pocket)
  ledger.totals == before.check_pick(second_pocket, second)
}

// However many steps came after the pick, a release leaves no trace of the part. `without` is any
// ledger that holds the same things apart from that part, so the release is safe, and is allowed.
pub fn release_leaves_no_trace(holding: Ledger, without: Ledger, pocket: Str) -> Bool {
  proved require holding.parts.has(pocket) and not without.parts.has(pocket)
  proved require holding.differs_only_at(pocket, without)

  claim result

  proof one_more_entry(holding.parts, without.parts, pocket)
  var ledger = copy holding
  ledger.release(pocket) catch _ { return false }
  ledger.totals == without.totals
}

// Shares don't compound, and the full limit can always be brought back.
pub fn full_limit_comes_back(before: Ledger, share: Percentage) -> Bool {
  claim result

  var ledger = copy before
  ledger.change_limit(share) catch _ {}
  ledger.change_limit(100) catch _ { return false }
  ledger.limit == before.full_limit
}

// The harm that a lowered limit is there to prevent. Once a share is allowed, letting go of every
// part can't put more than that share on the wrist, even if the parts were balancing the tool.
pub fn emptying_keeps_to_the_share(before: Ledger, share: Percentage) -> Ledger {
  claim if succeeds {
    moment = result.totals.moment
    within(100 * moment.x, 100 * moment.y, 100 * moment.z, share * before.full_limit)
  }

  var ledger = copy before
  ledger.change_limit(share)
  ledger.release_all()
  ledger
}

// The sums of two maps that differ in one entry differ by that entry's share.
proof fn one_more_entry(more: Map<Text, Entry>, fewer: Map<Text, Entry>, name: Str) {
  require more.has(name), not fewer.has(name)
  require every other: Text { other == name or more.get(other) == fewer.get(other) }

  spec entry = more[name]
  claim mass(more) == mass(fewer) + entry.grams
  claim moment_x(more) == moment_x(fewer) + entry.grams * entry.offset.x
  claim moment_y(more) == moment_y(fewer) + entry.grams * entry.offset.y
  claim moment_z(more) == moment_z(fewer) + entry.grams * entry.offset.z
  claim inertia(more) == inertia(fewer) + inertia_of(entry)

  rest = removing(more, name)
  prove rest == fewer
  same_entries_have_the_same_sums(rest, fewer)
}

proof fn same_entries_have_the_same_sums(a: Map<Text, Entry>, b: Map<Text, Entry>) {
  require a == b

  claim mass(a) == mass(b) and inertia(a) == inertia(b)
  claim moment_x(a) == moment_x(b) and moment_y(a) == moment_y(b) and moment_z(a) == moment_z(b)

  permutation_of_equal_maps(a, b)
}

spec fn removing(entries: Map<Text, Entry>, name: Str) -> Map<Text, Entry> {
  var rest = entries
  rest.swap_remove(name)
  rest
}

// Nothing drifts: whatever two ledgers have been through, the same entries give the same totals.
pub proof fn totals_depend_only_on_entries(a: Ledger, b: Ledger) {
  require a.tool.components == b.tool.components, a.parts == b.parts

  claim a.totals == b.totals

  permutation_of_equal_maps(a.tool.components, b.tool.components)
  permutation_of_equal_maps(a.parts, b.parts)
}

// The harms that the payload and the inertia limit are there to prevent. No counterweight makes up
// for a part that's too heavy, or too far out, for the wrist to carry by itself.
pub proof fn no_part_is_too_much_alone(ledger: Ledger, pocket: Str) {
  require ledger.parts.has(pocket)

  spec part = ledger.parts[pocket]
  spec squared_reach = squared_length(part.offset.x, part.offset.y, 0)
  claim if ledger.ratings.payload is some(payload) {
    mass(ledger.tool.components) + part.grams <= payload
  }

  claim if ledger.ratings.inertia is some(most) {
    inertia(ledger.tool.components) + part.grams * squared_reach + part.own <= most
  }
}

// The harm that the limit is there to prevent. Whichever way the wrist points, the torque of the
// entries' weight is at most the limit times the strength of gravity. That torque is the cross
// product of their moment with gravity, which is given here along the flange's axes, in any unit.
pub proof fn no_pose_overloads_the_wrist(ledger: Ledger, gravity: Offset) {
  spec x = moment_x(ledger.tool.components) + moment_x(ledger.parts)
  spec y = moment_y(ledger.tool.components) + moment_y(ledger.parts)
  spec z = moment_z(ledger.tool.components) + moment_z(ledger.parts)
  claim squared_torque(x, y, z, gravity)
    <= ledger.limit * ledger.limit * squared_length(gravity.x, gravity.y, gravity.z)

  torque_is_bounded(x, y, z, gravity, ledger.limit)
}

spec fn squared_length(x: Int, y: Int, z: Int) -> Int { x * x + y * y + z * z }

spec fn squared_torque(x: Int, y: Int, z: Int, gravity: Offset) -> Int {
  squared_length(
    y * gravity.z - z * gravity.y,
    z * gravity.x - x * gravity.z,
    x * gravity.y - y * gravity.x,
  )
}

proof fn torque_is_bounded(x: Int, y: Int, z: Int, gravity: Offset, limit: Int) {
  require squared_length(x, y, z) <= limit * limit

  spec strength = squared_length(gravity.x, gravity.y, gravity.z)
  claim squared_torque(x, y, z, gravity) <= limit * limit * strength

  spec along = x * gravity.x + y * gravity.y + z * gravity.z

  // This is Lagrange's identity. What lies along gravity only takes away from the torque.
  prove squared_torque(x, y, z, gravity) + along * along == squared_length(x, y, z) * strength
  prove along * along >= 0
}
