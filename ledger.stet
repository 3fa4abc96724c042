// The ledger of what a robot's wrist carries.
//
// Each `check_` method answers whether a step is allowed, without taking it. It returns the totals
// or the limit that the step would lead to, or fails with the Refusal that the step would fail
// with.

pub module

must be proved
must not panic

import maps
import ./loads {
  Entry, Inertia, Limit, MassMoment, Offset, Percentage, Ratings, Totals, inertia, inertia_of,
  meets, within,
}

// A gripper: its components, such as cups, cameras and plates, and its pockets, each by name.
// Build one with `Tool.new`, since a Map or a Set of your own drops a repeated name silently.
pub data Tool { components: Map<Text, Entry> = Map(), pockets: Set<Text> = Set() }

// A name that's listed twice among a tool's components, or among its pockets.
pub type RepeatedName = component(Text) | pocket(Text)

pub RepeatedName is Shown {
  fn text(self) -> Text {
    match self {
      :component(name) => "the tool has a second component named {name}"
      :pocket(name) => "the tool has a second pocket named {name}"
    }
  }
}

// Builds a tool from all that's listed. A component and a pocket may share a name.
pub fn Tool.new(components: [(Text, Entry)], pockets: [Text]) -> Tool fails RepeatedName {
  claim succeeds
    == (components.all_distinct(named => named.0) and pockets.all_distinct(name => name))
  claim if fails repeated {
    match repeated {
      :component(name) => components.count(named => named.0 == name) > 1
      :pocket(name) => pockets.count(listed => listed == name) > 1
    }
  }

  // Nothing that's listed is dropped or changed, and nothing is added.
  claim if succeeds {
    result.components.size == components.size
      and every named in components { result.components.get(named.0) == named.1 }
  }

  claim if succeeds {
    result.pockets.size == pockets.size and every name in pockets { result.pockets.has(name) }
  }

  // The harm that a lost component does is a tool that looks lighter than it is.
  claim if succeeds {
    mass(result.components) == components.sum(named => named.1.grams)
  }

  var tool = Tool {}
  for at, (name, entry) in components {
    invariant every key, _ in tool.components {
      any i in 0..at { components[i].0 == key }
    }

    if tool.components.has(name) { fail :component(name) }
    tool.components[name] = entry
  }

  for at, name in pockets {
    invariant every key in tool.pockets { pockets[..at].count(listed => listed == key) > 0 }

    if not tool.pockets.add(name) { fail :pocket(name) }
  }

  tool
}

// The figure that a step would have caused for each rating that it would pass, and none for the
// rest.
pub data Overload { grams: i128?, moment: MassMoment?, inertia: Inertia? }

pub type Refusal =
  | over_limit(MassMoment)  // Only the moment would be too much, and this is what it would be.
  | over_ratings(Overload)  // The mass or the inertia would be, and perhaps the moment too.
  | no_such_pocket
  | pocket_full
  | pocket_empty
  | holding_parts  // A tool can't be changed until it's empty.
  | load_over_new_limit(moment: MassMoment, limit: Limit)  // The present moment is too much for it.
  | tool_over_new_limit(moment: MassMoment, limit: Limit)  // Only the empty tool's moment is.

pub type Ledger {
  pub readonly limit: Limit,       // The moment's limit that's in force.
  pub readonly full_limit: Limit,  // The one that the ledger started with.
  pub readonly ratings: Ratings,
  pub readonly tool: Tool,
  pub readonly tool_moment: MassMoment,  // The moment when the tool is empty.
  pub readonly parts: Map<Text, Entry>,  // Each held part, by the name of its pocket.
  pub readonly totals: Totals,
}
  claim @limit <= @full_limit
  claim are_sums(@totals, @tool.components, @parts)
  claim is_moment_of(@tool_moment, @tool.components)
  claim within(@totals.moment.x, @totals.moment.y, @totals.moment.z, @limit)
  claim meets(@totals.grams, @ratings.payload) and meets(@totals.inertia.value(), @ratings.inertia)
  claim can_carry(@tool, @limit, @ratings)
  claim every pocket, _ in @parts { @tool.pockets.has(pocket) }

// Whether these totals are the sums over a tool's components and its held parts.
pub spec fn are_sums(
  totals: Totals,
  components: Map<Text, Entry>,
  parts: Map<Text, Entry>,
) -> Bool {
  totals.grams == mass(components) + mass(parts)
    and totals.moment.x == moment_x(components) + moment_x(parts)
    and totals.moment.y == moment_y(components) + moment_y(parts)
    and totals.moment.z == moment_z(components) + moment_z(parts)
    and totals.inertia.value() == inertia(components) + inertia(parts)
}

// The sums as the spec words them. They're kept apart from the code that they judge.
pub spec fn mass(entries: Map<Text, Entry>) -> Int { maps.sum(entries, entry => entry.grams) }

pub spec fn moment_x(entries: Map<Text, Entry>) -> Int {
  maps.sum(entries, entry => entry.grams * entry.offset.x)
}

pub spec fn moment_y(entries: Map<Text, Entry>) -> Int {
  maps.sum(entries, entry => entry.grams * entry.offset.y)
}

pub spec fn moment_z(entries: Map<Text, Entry>) -> Int {
  maps.sum(entries, entry => entry.grams * entry.offset.z)
}

pub spec fn is_moment_of(moment: MassMoment, entries: Map<Text, Entry>) -> Bool {
  moment.x == moment_x(entries) and moment.y == moment_y(entries) and moment.z == moment_z(entries)
}

// Whether the wrist can carry this tool when it's empty.
pub spec fn can_carry(tool: Tool, limit: Limit, ratings: Ratings) -> Bool {
  within(moment_x(tool.components), moment_y(tool.components), moment_z(tool.components), limit)
    and meets(mass(tool.components), ratings.payload)
    and meets(inertia(tool.components), ratings.inertia)
}

// Whether the moment would be within the limit with `grams` more at `offset`.
pub spec fn Ledger.has_room_for(self, grams: Int, offset: Offset) -> Bool {
  within(
    @totals.moment.x + grams * offset.x,
    @totals.moment.y + grams * offset.y,
    @totals.moment.z + grams * offset.z,
    @limit,
  )
}

pub spec fn Ledger.can_pick(self, pocket: Str, part: Entry) -> Bool {
  @tool.pockets.has(pocket)
    and not @parts.has(pocket)
    and @has_room_for(part.grams, part.offset)
    and meets(@totals.grams + part.grams, @ratings.payload)
    and meets(@totals.inertia.value() + inertia_of(part), @ratings.inertia)
}

// A release never adds mass or inertia, so only the moment can stand in its way.
pub spec fn Ledger.can_release(self, pocket: Str) -> Bool {
  @parts.get(pocket) is some(part) and @has_room_for(-part.grams, part.offset)
}

// That share of the full limit, rounded down.
pub spec fn Ledger.limit_at(self, share: Percentage) -> Limit {
  claim 100 * result <= share * @full_limit < 100 * (result + 1)

  @full_limit * share / 100
}

pub spec fn Ledger.is_within(self, limit: Limit) -> Bool {
  within(@totals.moment.x, @totals.moment.y, @totals.moment.z, limit)
}

pub spec fn Ledger.can_change_limit(self, share: Percentage) -> Bool {
  @is_within(@limit_at(share)) and can_carry(@tool, @limit_at(share), @ratings)
}

// Whether `moment` is what the wrist would bear with `grams` more at `offset`.
pub spec fn Ledger.would_bear(self, moment: MassMoment, grams: Int, offset: Offset) -> Bool {
  moment.x == @totals.moment.x + grams * offset.x
    and moment.y == @totals.moment.y + grams * offset.y
    and moment.z == @totals.moment.z + grams * offset.z
}

// A load that a step would lead to, in exact numbers.
pub spec data Figures { grams: Int, x: Int, y: Int, z: Int, inertia: Int }

pub spec fn Figures.has_moment(self, moment: MassMoment) -> Bool {
  moment.x == @x and moment.y == @y and moment.z == @z
}

// Whether the refusal has the figure for each rating that this load would pass, and no other.
pub spec fn Ledger.blames(self, refusal: Refusal, load: Figures) -> Bool {
  is_mass_met = meets(load.grams, @ratings.payload)
  is_moment_met = within(load.x, load.y, load.z, @limit)
  is_inertia_met = meets(load.inertia, @ratings.inertia)
  if is_mass_met and is_inertia_met {
    return refusal is :over_limit(moment) and load.has_moment(moment)
  }

  refusal is :over_ratings(over)
    and (over.grams is none) == is_mass_met
    and (over.moment is none) == is_moment_met
    and (over.inertia is none) == is_inertia_met
    and (is_mass_met or over.grams == load.grams)
    and (is_moment_met or (over.moment is some(moment) and load.has_moment(moment)))
    and (is_inertia_met or (over.inertia is some(figure) and figure.value() == load.inertia))
}

// Whether this is the reason to give, if the step is refused. The ratings are the last to be
// judged.
pub spec fn Ledger.explains_tool_change(self, refusal: Refusal, tool: Tool) -> Bool {
  if not @parts.is_empty() { return refusal is :holding_parts }
  @blames(refusal, Figures {
    grams: mass(tool.components),
    x: moment_x(tool.components),
    y: moment_y(tool.components),
    z: moment_z(tool.components),
    inertia: inertia(tool.components),
  })
}

pub spec fn Ledger.explains_pick(self, refusal: Refusal, pocket: Str, part: Entry) -> Bool {
  if not @tool.pockets.has(pocket) { return refusal is :no_such_pocket }
  if @parts.has(pocket) { return refusal is :pocket_full }
  @blames(refusal, Figures {
    grams: @totals.grams + part.grams,
    x: @totals.moment.x + part.grams * part.offset.x,
    y: @totals.moment.y + part.grams * part.offset.y,
    z: @totals.moment.z + part.grams * part.offset.z,
    inertia: @totals.inertia.value() + inertia_of(part),
  })
}

pub spec fn Ledger.explains_release(self, refusal: Refusal, pocket: Str) -> Bool {
  if not @tool.pockets.has(pocket) { return refusal is :no_such_pocket }
  part = @parts.get(pocket) else return refusal is :pocket_empty
  refusal is :over_limit(moment) and @would_bear(moment, -part.grams, part.offset)
}

pub spec fn Ledger.explains_limit_change(self, refusal: Refusal, share: Percentage) -> Bool {
  limit = @limit_at(share)
  if not @is_within(limit) {
    return refusal == :load_over_new_limit(@totals.moment, limit)
  }

  refusal is :tool_over_new_limit(moment, named)
    and is_moment_of(moment, @tool.components)
    and named == limit
}

pub spec fn Ledger.is_rated_like(self, other: Ledger) -> Bool {
  @limit == other.limit and @full_limit == other.full_limit and @ratings == other.ratings
}

// Whether everything but one pocket's part and the totals is as it was `before`.
pub spec fn Ledger.differs_only_at(self, pocket: Str, before: Ledger) -> Bool {
  @is_rated_like(before) and identical(@tool, before.tool) and every other: Text {
    other == pocket or @parts.get(other) == before.parts.get(other)
  }
}

// Whether everything but the limit in force is as it was `before`.
pub spec fn Ledger.differs_only_in_limit(self, before: Ledger) -> Bool {
  @full_limit == before.full_limit
    and @ratings == before.ratings
    and identical(@tool, before.tool)
    and identical(@parts, before.parts)
    and @totals == before.totals
}

// Starts with a bare flange. `limit` is on the moment's length, in gram-millimetres.
pub fn Ledger.new(limit: Limit, ratings: Ratings = Ratings {}) -> Ledger {
  claim result.limit == limit and result.full_limit == limit
  claim result.ratings == ratings and result.parts.is_empty()
  claim result.tool.components.is_empty() and result.tool.pockets.is_empty()

  totals = Totals.of(Map())
  Ledger {
    limit,
    full_limit: limit,
    ratings,
    tool: Tool {},
    tool_moment: totals.moment,
    parts: Map(),
    totals,
  }
}

pub fn Ledger.check_tool_change(self, tool: Tool) -> Totals fails Refusal {
  claim succeeds == (@parts.is_empty() and can_carry(tool, @limit, @ratings))
  claim if fails refusal { @explains_tool_change(refusal, tool) }
  claim if succeeds { are_sums(result, tool.components, @parts) }

  if not @parts.is_empty() { fail :holding_parts }
  @unless_overloaded(Totals.of(tool.components))
}

// Replaces the whole tool. It's judged as one, so a counterweight may come after what it balances.
pub fn Ledger.change_tool(edit self, tool: Tool) fails Refusal {
  claim succeeds == ((old @parts).is_empty() and can_carry(tool, old @limit, old @ratings))
  claim if fails refusal { @explains_tool_change(refusal, tool) }
  claim if fails { identical(self, old self) }
  claim if succeeds {
    identical(@tool, tool) and @parts.is_empty() and @is_rated_like(old self)
  }

  @totals = @check_tool_change(tool)
  @tool = tool
  @tool_moment = @totals.moment
}

pub fn Ledger.check_pick(self, pocket: Str, part: Entry) -> Totals fails Refusal {
  claim succeeds == @can_pick(pocket, part)
  claim if fails refusal { @explains_pick(refusal, pocket, part) }

  if not @tool.pockets.has(pocket) { fail :no_such_pocket }
  if @parts.has(pocket) { fail :pocket_full }
  @unless_overloaded(@totals.plus(part))
}

// Puts a part in an empty pocket.
pub fn Ledger.pick(edit self, pocket: Str, part: Entry) fails Refusal {
  claim succeeds == (old self).can_pick(pocket, part)
  claim if fails refusal { @explains_pick(refusal, pocket, part) }
  claim if fails { identical(self, old self) }
  claim if succeeds {
    @parts.get(pocket) == part and @differs_only_at(pocket, old self)
  }

  claim if succeeds { @totals == (old self).check_pick(pocket, part) }

  @totals = @check_pick(pocket, part)
  @parts[pocket] = part
}

pub fn Ledger.check_release(self, pocket: Str) -> Totals fails Refusal {
  claim succeeds == @can_release(pocket)
  claim if fails refusal { @explains_release(refusal, pocket) }

  if not @tool.pockets.has(pocket) { fail :no_such_pocket }
  part = @parts.get(pocket) else fail :pocket_empty
  @unless_overloaded(@totals.minus(part))
}

// Lets go of a pocket's part. That's refused if the rest would be past the limit without it.
pub fn Ledger.release(edit self, pocket: Str) fails Refusal {
  claim succeeds == (old self).can_release(pocket)
  claim if fails refusal { @explains_release(refusal, pocket) }
  claim if fails { identical(self, old self) }
  claim if succeeds {
    not @parts.has(pocket) and @differs_only_at(pocket, old self)
  }

  claim if succeeds { @totals == (old self).check_release(pocket) }

  @totals = @check_release(pocket)
  @parts.swap_remove(pocket)
}

// Lets go of every part at once. It's never refused, even if no part could be released by itself.
pub fn Ledger.release_all(edit self) {
  claim @parts.is_empty() and identical(@tool, old @tool) and @is_rated_like(old self)

  @totals = Totals.of(@tool.components)
  @parts.clear()
}

pub fn Ledger.check_limit_change(self, share: Percentage) -> Limit fails Refusal {
  claim succeeds == @can_change_limit(share)
  claim if fails refusal { @explains_limit_change(refusal, share) }
  claim if succeeds { result == @limit_at(share) }

  limit = Int(i128(@full_limit) * share / 100)
  if not @totals.moment.is_within(limit) { fail :load_over_new_limit(@totals.moment, limit) }

  // The parts may be balancing the tool, and `release_all` has to stay safe without them.
  if not @tool_moment.is_within(limit) { fail :tool_over_new_limit(@tool_moment, limit) }
  limit
}

// Puts that share of the full limit in force, rounded down, until the next such change. That's
// refused if the load would be past it, either as it is or with the tool empty.
pub fn Ledger.change_limit(edit self, share: Percentage) fails Refusal {
  claim succeeds == (old self).can_change_limit(share)
  claim if fails refusal { @explains_limit_change(refusal, share) }
  claim if fails { identical(self, old self) }
  claim if succeeds {
    @limit == (old self).limit_at(share) and @differs_only_in_limit(old self)
  }

  @limit = @check_limit_change(share)
}

fn Ledger.unless_overloaded(self, take totals: Totals) -> Totals fails Refusal {
  is_mass_over = @ratings.payload is some(payload) and totals.grams > payload
  is_moment_over = not totals.moment.is_within(@limit)
  is_inertia_over = @ratings.inertia is some(most) and not totals.inertia.is_within(most)

  if is_mass_over or is_inertia_over {
    fail :over_ratings(Overload {
      grams: if is_mass_over { totals.grams } else { none },
      moment: if is_moment_over { totals.moment } else { none },
      inertia: if is_inertia_over { totals.inertia } else { none },
    })
  }

  if is_moment_over { fail :over_limit(totals.moment) }
  totals
}
