test "a moment exactly at the limit is within it" {
  moment = MassMoment { x: each(2, -2), y: each(3, -3), z: each(6, -6) }
  expect moment.is_within(7)
  expect not moment.is_within(6)
}

test "a limit of zero allows only perfect balance" {
  expect MassMoment { x: 0, y: 0, z: 0 }.is_within(0)
  expect not MassMoment { x: 0, y: 0, z: -1 }.is_within(0)
}

test "the largest moments are judged exactly" {
  most = Int.max_value()
  expect MassMoment { x: most, y: 0, z: 0 }.is_within(most)
  expect not MassMoment { x: most, y: 1, z: 0 }.is_within(most)
  expect not MassMoment { x: most, y: most, z: most }.is_within(most)
  expect not MassMoment { x: i128.min_value(), y: 0, z: 0 }.is_within(most)
}

const plate = Entry { grams: 600, offset: Offset { x: 0, y: 0, z: 10 } }
const camera = Entry { grams: 250, offset: Offset { x: -20, y: 60, z: 40 } }

test "totals add up mass, mass times offset, and inertia" {
  expect Totals.of(Map.of_pairs([("plate", plate), ("camera", camera)])) == Totals {
    grams: 850,
    moment: MassMoment { x: -5000, y: 15_000, z: 16_000 },
    inertia: Inertia.of(1_000_000),
  }
}

test "an entry's inertia is about the z axis, and includes its own" {
  offset = Offset { x: each(90, -90), y: each(120, -120), z: each(0, 100) }
  expect Entry { grams: 1500, offset }.inertia() == 33_750_000
  expect Entry { grams: 1500, offset, own: 7 }.inertia() == 33_750_007
  expect Entry { grams: 0, offset, own: 7 }.inertia() == 7
}

test "the largest inertias add up exactly, even past an i128" {
  corner = Offset { x: -2_147_483_648, y: -2_147_483_648, z: 0 }
  vast = Entry { grams: 4_294_967_295, offset: corner, own: Int.max_value() }
  expect vast.inertia() == (i128(1) << 95) - 1

  full = Totals { ..Totals.of(Map()), inertia: Inertia.of(i128.max_value()) }
  expect "{full.plus(vast).inertia}" == "170141183500083312988819472512656080894"
  expect full.plus(vast).minus(vast) == full
}

test "adding and removing one entry agrees with adding up afresh" (first: Entry, second: Entry) {
  one = Totals.of(Map.of_pairs([("first", first)]))
  both = Totals.of(Map.of_pairs([("first", first), ("second", second)]))
  expect one.plus(second) == both
  expect both.minus(second) == one
}

test "an inertia reads back as the number that it was made from" (number: i128, limit: Limit) {
  recorded = Inertia.of(number)
  expect "{recorded}" == "{number}"
  expect recorded.to_int() == Int.of(number)
  expect recorded.is_within(limit) == (number <= limit)
}
