// Masses, their moments and inertias about the flange, and the wrist's ratings.
//
// Everything is a whole number, so that taking a load away exactly undoes adding it.

pub module

must not panic

import big
import maps

// These ranges let any mass times any offset fit in an Int.
pub type Grams = Int where 0 <= it < 1 << 32
pub type Millimetres = Int where -(1 << 31) <= it < 1 << 31

// The most that the wrist may bear of something: the moment's length, the mass or the inertia.
pub type Limit = Int where it >= 0

// A share of the moment's limit.
pub type Percentage = Int where 0 <= it <= 100

// The ratings that a wrist may have besides its moment's limit. One that's none isn't judged.
pub data Ratings {
  payload: Limit? = none,  // In grams, tool included.
  inertia: Limit? = none,  // About the flange's z axis, in g*mm^2.
}

// Where a centre of mass is, measured from the flange.
pub data Offset { x: Millimetres, y: Millimetres, z: Millimetres }

// An entry's inertia about a line through its own centre of mass, parallel to z, in g*mm^2.
pub type OwnInertia = Int where it >= 0

// A tool component or a held part. With no inertia of its own, it counts as a point.
pub data Entry { grams: Grams, offset: Offset, own: OwnInertia = 0 }

// Mass times offset along each axis, in gram-millimetres.
pub data MassMoment { x: i128, y: i128, z: i128 }

// An inertia about the flange's z axis, in g*mm^2. A tool's and its parts' together may not fit in
// an i128. It isn't a big.Integer, since allocating one would double the time that a step takes.
pub data Inertia { high: i128, low: u64 }

pub spec fn Inertia.value(self) -> Int { @high * (1 << 64) + @low }

pub Inertia is Shown {
  fn text(self) -> Text { @to_big().decimal() }
}

// The combined load of some entries.
pub data Totals { grams: i128, moment: MassMoment, inertia: Inertia }

pub fn Inertia.of(number: i128) -> Inertia {
  claim result.value() == number

  Inertia { high: number >> 64, low: u64.wrap(number) }
}

// Returns none if it's too large for an Int, which a load that meets an inertia limit never is.
pub fn Inertia.to_int(self) -> Int? {
  claim if result is some(number) {
    number == @value()
  } else {
    not -(1 << 63) <= @value() < 1 << 63
  }

  Int.of(i128(try Int.of(@high)) * (1 << 64) + @low)
}

pub fn Inertia.to_big(self) -> big.Integer {
  claim result.value() == @value()

  big.Integer.from_i128(@high).shl(64).add(big.Integer.from_i128(@low))
}

pub fn Inertia.is_within(self, limit: Limit) -> Bool {
  claim result == (@value() <= limit)

  @high < 0 or (@high == 0 and @low <= u64(limit))
}

fn Inertia.plus(self, amount: i128) -> Inertia {
  proved require is_roomy(@high) and is_roomy(amount)

  claim result.value() == @value() + amount

  carried = Inertia.of(amount + @low)
  Inertia { high: @high + carried.high, low: carried.low }
}

// An entry's inertia as the spec words it. It's kept apart from the code that it judges.
pub spec fn inertia_of(entry: Entry) -> Int {
  claim 0 <= result < 1 << 95

  entry.grams * (entry.offset.x * entry.offset.x + entry.offset.y * entry.offset.y) + entry.own
}

// The sums as the spec words them. They're kept apart from the code that they judge.
pub spec fn mass(entries: Map<Text, Entry>) -> Int { maps.sum(entries, entry => entry.grams) }

pub spec fn moment_x(entries: Map<Text, Entry>) -> Int {
  maps.sum(entries, entry => entry.grams * entry.offset.x)
}

pub spec fn moment_y(entries: Map<Text, Entry>) -> Int {
  maps.sum(entries, entry => entry.grams * entry.offset.y)
}

pub spec fn moment_z(entries: Map<Text, Entry>) -> Int {
  maps.sum(entries, entry => entry.grams * entry.offset.z)
}

pub spec fn inertia(entries: Map<Text, Entry>) -> Int {
  claim 0 <= result <= entries.size * (1 << 95) by {
    sum_bounds(entries.entry_list(), named => inertia_of(named.value), 0, 1 << 95)
  }

  entries.entry_list().sum(named => inertia_of(named.value))
}

// Returns the entry's inertia about the flange's z axis, in g*mm^2.
pub fn Entry.inertia(self) -> i128 {
  claim result == inertia_of(self)

  @grams * (i128(@offset.x) * @offset.x + i128(@offset.y) * @offset.y) + @own
}

// The limit's rule. A claim's arithmetic is exact, so nothing here can overflow.
pub spec fn within(x: Int, y: Int, z: Int, limit: Int) -> Bool {
  x * x + y * y + z * z <= limit * limit
}

// The rule for the payload, and for the inertia's limit.
pub spec fn meets(figure: Int, rating: Limit?) -> Bool {
  if rating is some(most) { figure <= most } else { true }
}

// A moment that's within the limit is within it along each axis.
pub proof fn each_axis_is_within(x: Int, y: Int, z: Int, limit: Limit) {
  claim if within(x, y, z, limit) {
    -limit <= x <= limit and -limit <= y <= limit and -limit <= z <= limit
  }
}

// Whether the moment's length is at most `limit`.
pub fn MassMoment.is_within(self, limit: Limit) -> Bool {
  claim result == within(@x, @y, @z, limit)

  // A component that doesn't fit in an Int is past any limit by itself.
  proof each_axis_is_within(@x, @y, @z, limit)
  (some(x), some(y), some(z)) = (Int.of(@x), Int.of(@y), Int.of(@z)) else return false

  // A sum of three squares may not fit in an i128, but this difference does.
  i128(x) * x <= i128(limit) * limit - i128(y) * y - i128(z) * z
}

// Adds up the entries, in one pass. Each sum fits in an i128, as a Map has fewer than 2^32 entries.
pub fn Totals.of(entries: Map<Text, Entry>) -> Totals {
  claim result.grams == mass(entries)
  claim result.moment.x == moment_x(entries)
  claim result.moment.y == moment_y(entries)
  claim result.moment.z == moment_z(entries)
  claim result.inertia.value() == inertia(entries)

  var grams: i128 = 0, x: i128 = 0, y: i128 = 0, z: i128 = 0, about_z: i128 = 0
  for at in 0..entries.size {
    spec done = entries.entry_list()[..at]

    invariant grams == done.sum(named => named.value.grams)
    invariant x == done.sum(named => named.value.grams * named.value.offset.x)
    invariant y == done.sum(named => named.value.grams * named.value.offset.y)
    invariant z == done.sum(named => named.value.grams * named.value.offset.z)
    invariant about_z == done.sum(named => inertia_of(named.value))
    invariant 0 <= about_z <= at * (1 << 95)

    entry = entries.value_at(at)
    grams += entry.grams
    x += entry.grams * entry.offset.x
    y += entry.grams * entry.offset.y
    z += entry.grams * entry.offset.z
    about_z += entry.inertia()
  }

  Totals { grams, moment: MassMoment { x, y, z }, inertia: Inertia.of(about_z) }
}

pub fn Totals.plus(self, entry: Entry) -> Totals {
  proved require @has_headroom()

  Totals {
    grams: @grams + entry.grams,
    moment: MassMoment {
      x: @moment.x + entry.grams * entry.offset.x,
      y: @moment.y + entry.grams * entry.offset.y,
      z: @moment.z + entry.grams * entry.offset.z,
    },
    inertia: @inertia.plus(entry.inertia()),
  }
}

pub fn Totals.minus(self, entry: Entry) -> Totals {
  proved require @has_headroom()

  Totals {
    grams: @grams - entry.grams,
    moment: MassMoment {
      x: @moment.x - entry.grams * entry.offset.x,
      y: @moment.y - entry.grams * entry.offset.y,
      z: @moment.z - entry.grams * entry.offset.z,
    },
    inertia: @inertia.plus(-entry.inertia()),
  }
}

// Whether one more entry can't overflow these totals. That's so for any sum of real entries.
pub spec fn Totals.has_headroom(self) -> Bool {
  is_roomy(@grams)
    and is_roomy(@moment.x)
    and is_roomy(@moment.y)
    and is_roomy(@moment.z)
    and is_roomy(@inertia.high)
}

spec fn is_roomy(total: Int) -> Bool { -(1 << 126) <= total <= 1 << 126 }
