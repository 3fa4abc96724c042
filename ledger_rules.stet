// The rules that the ledger's claims are written in. None of this runs, and it's kept apart from
// the code that it judges.

part of ledger

// Whether these totals are the sums over a tool's components and its held parts.
pub spec fn are_sums(
  totals: Totals,
  components: Map<Text, Entry>,
  parts: Map<Text, Entry>,
) -> Bool {
  totals.grams == mass(components) + mass(parts)
    and totals.moment.x == moment_x(components) + moment_x(parts)
    and totals.moment.y == moment_y(components) + moment_y(parts)
    and totals.moment.z == moment_z(components) + moment_z(parts)
    and totals.inertia.value() == inertia(components) + inertia(parts)
}

pub spec fn is_moment_of(moment: MassMoment, entries: Map<Text, Entry>) -> Bool {
  moment.x == moment_x(entries) and moment.y == moment_y(entries) and moment.z == moment_z(entries)
}

// Whether the wrist can carry this tool when it's empty.
pub spec fn can_carry(tool: Tool, limit: Limit, ratings: Ratings) -> Bool {
  within(moment_x(tool.components), moment_y(tool.components), moment_z(tool.components), limit)
    and meets(mass(tool.components), ratings.payload)
    and meets(inertia(tool.components), ratings.inertia)
}

// Whether the moment would be within the limit with `grams` more at `offset`.
pub spec fn Ledger.has_room_for(self, grams: Int, offset: Offset) -> Bool {
  within(
    @totals.moment.x + grams * offset.x,
    @totals.moment.y + grams * offset.y,
    @totals.moment.z + grams * offset.z,
    @limit,
  )
}

pub spec fn Ledger.can_pick(self, pocket: Str, part: Entry) -> Bool {
  @tool.pockets.has(pocket)
    and not @parts.has(pocket)
    and @has_room_for(part.grams, part.offset)
    and meets(@totals.grams + part.grams, @ratings.payload)
    and meets(@totals.inertia.value() + inertia_of(part), @ratings.inertia)
}

// A release never adds mass or inertia, so only the moment can stand in its way.
pub spec fn Ledger.can_release(self, pocket: Str) -> Bool {
  @parts.get(pocket) is some(part) and @has_room_for(-part.grams, part.offset)
}

// That share of the full limit, rounded down.
pub spec fn Ledger.limit_at(self, share: Percentage) -> Limit {
  claim 100 * result <= share * @full_limit < 100 * (result + 1)

  @full_limit * share / 100
}

pub spec fn Ledger.is_within(self, limit: Limit) -> Bool {
  within(@totals.moment.x, @totals.moment.y, @totals.moment.z, limit)
}

pub spec fn Ledger.can_change_limit(self, share: Percentage) -> Bool {
  @is_within(@limit_at(share)) and can_carry(@tool, @limit_at(share), @ratings)
}

// Whether `moment` is what the wrist would bear with `grams` more at `offset`.
pub spec fn Ledger.would_bear(self, moment: MassMoment, grams: Int, offset: Offset) -> Bool {
  moment.x == @totals.moment.x + grams * offset.x
    and moment.y == @totals.moment.y + grams * offset.y
    and moment.z == @totals.moment.z + grams * offset.z
}

// A load that a step would lead to, in exact numbers.
pub spec data Figures { grams: Int, x: Int, y: Int, z: Int, inertia: Int }

pub spec fn Figures.has_moment(self, moment: MassMoment) -> Bool {
  moment.x == @x and moment.y == @y and moment.z == @z
}

// Whether the refusal has the figure for each rating that this load would pass, and no other.
pub spec fn Ledger.blames(self, refusal: Refusal, load: Figures) -> Bool {
  is_mass_met = meets(load.grams, @ratings.payload)
  is_moment_met = within(load.x, load.y, load.z, @limit)
  is_inertia_met = meets(load.inertia, @ratings.inertia)
  if is_mass_met and is_inertia_met {
    return refusal is :over_limit(moment) and load.has_moment(moment)
  }

  refusal is :over_ratings(over)
    and (over.grams is none) == is_mass_met
    and (over.moment is none) == is_moment_met
    and (over.inertia is none) == is_inertia_met
    and (is_mass_met or over.grams == load.grams)
    and (is_moment_met or (over.moment is some(moment) and load.has_moment(moment)))
    and (is_inertia_met or (over.inertia is some(figure) and figure.value() == load.inertia))
}

// Whether this is the reason to give, if the step is refused. The ratings are the last to be
// judged.
pub spec fn Ledger.explains_tool_change(self, refusal: Refusal, tool: Tool) -> Bool {
  if not @parts.is_empty() { return refusal is :holding_parts }
  @blames(refusal, Figures {
    grams: mass(tool.components),
    x: moment_x(tool.components),
    y: moment_y(tool.components),
    z: moment_z(tool.components),
    inertia: inertia(tool.components),
  })
}

pub spec fn Ledger.explains_pick(self, refusal: Refusal, pocket: Str, part: Entry) -> Bool {
  if not @tool.pockets.has(pocket) { return refusal is :no_such_pocket }
  if @parts.has(pocket) { return refusal is :pocket_full }
  @blames(refusal, Figures {
    grams: @totals.grams + part.grams,
    x: @totals.moment.x + part.grams * part.offset.x,
    y: @totals.moment.y + part.grams * part.offset.y,
    z: @totals.moment.z + part.grams * part.offset.z,
    inertia: @totals.inertia.value() + inertia_of(part),
  })
}

pub spec fn Ledger.explains_release(self, refusal: Refusal, pocket: Str) -> Bool {
  if not @tool.pockets.has(pocket) { return refusal is :no_such_pocket }
  part = @parts.get(pocket) else return refusal is :pocket_empty
  refusal is :over_limit(moment) and @would_bear(moment, -part.grams, part.offset)
}

pub spec fn Ledger.explains_limit_change(self, refusal: Refusal, share: Percentage) -> Bool {
  limit = @limit_at(share)
  if not @is_within(limit) {
    return refusal == :load_over_new_limit(@totals.moment, limit)
  }

  refusal is :tool_over_new_limit(moment, named)
    and is_moment_of(moment, @tool.components)
    and named == limit
}

pub spec fn Ledger.is_rated_like(self, other: Ledger) -> Bool {
  @limit == other.limit and @full_limit == other.full_limit and @ratings == other.ratings
}

// Whether everything but one pocket's part and the totals is as it was `before`.
pub spec fn Ledger.differs_only_at(self, pocket: Str, before: Ledger) -> Bool {
  @is_rated_like(before) and identical(@tool, before.tool) and every other: Text {
    other == pocket or @parts.get(other) == before.parts.get(other)
  }
}

// Whether everything but the limit in force is as it was `before`.
pub spec fn Ledger.differs_only_in_limit(self, before: Ledger) -> Bool {
  @full_limit == before.full_limit
    and @ratings == before.ratings
    and identical(@tool, before.tool)
    and identical(@parts, before.parts)
    and @totals == before.totals
}
