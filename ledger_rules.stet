// The rules that the ledger's claims are written in. None of this runs, and it's kept apart from
// the code that it judges.

part of ledger

// --- What the totals are ---

// Whether these totals are the sums over a tool's components and its held parts.
pub spec fn are_sums(
  totals: Totals,
  components: Map<Text, Entry>,
  parts: Map<Text, Entry>,
) -> Bool {
  totals.grams == mass(components) + mass(parts)
    and totals.moment.x == moment_x(components) + moment_x(parts)
    and totals.moment.y == moment_y(components) + moment_y(parts)
    and totals.moment.z == moment_z(components) + moment_z(parts)
    and totals.inertia.value() == inertia(components) + inertia(parts)
}

// --- The load that a step would lead to ---

// A load, in exact numbers.
pub spec data Figures { grams: Int, x: Int, y: Int, z: Int, inertia: Int }

pub spec fn empty_load(tool: Tool) -> Figures {
  Figures {
    grams: mass(tool.components),
    x: moment_x(tool.components),
    y: moment_y(tool.components),
    z: moment_z(tool.components),
    inertia: inertia(tool.components),
  }
}

pub spec fn Ledger.load(self) -> Figures {
  Figures {
    grams: @totals.grams,
    x: @totals.moment.x,
    y: @totals.moment.y,
    z: @totals.moment.z,
    inertia: @totals.inertia.value(),
  }
}

pub spec fn Figures.plus(self, part: Entry) -> Figures { @shifted(part, 1) }
pub spec fn Figures.minus(self, part: Entry) -> Figures { @shifted(part, -1) }

spec fn Figures.shifted(self, part: Entry, sign: Int) -> Figures {
  Figures {
    grams: @grams + sign * part.grams,
    x: @x + sign * part.grams * part.offset.x,
    y: @y + sign * part.grams * part.offset.y,
    z: @z + sign * part.grams * part.offset.z,
    inertia: @inertia + sign * inertia_of(part),
  }
}

pub spec fn Figures.has_moment(self, moment: MassMoment) -> Bool {
  moment.x == @x and moment.y == @y and moment.z == @z
}

// Whether the load's moment is within the limit.
pub spec fn Figures.is_within(self, limit: Limit) -> Bool { within(@x, @y, @z, limit) }

pub spec fn Figures.meets_all(self, limit: Limit, ratings: Ratings) -> Bool {
  @is_within(limit) and meets(@grams, ratings.payload) and meets(@inertia, ratings.inertia)
}

// --- When a step is allowed ---

pub spec fn Ledger.can_change_tool(self, tool: Tool) -> Bool {
  @parts.is_empty() and empty_load(tool).meets_all(@limit, @ratings)
}

pub spec fn Ledger.can_pick(self, pocket: Str, part: Entry) -> Bool {
  @tool.pockets.has(pocket)
    and not @parts.has(pocket)
    and @load().plus(part).meets_all(@limit, @ratings)
}

// A release never adds mass or inertia, so only the moment can stand in its way.
pub spec fn Ledger.can_release(self, pocket: Str) -> Bool {
  @parts.get(pocket) is some(part) and @load().minus(part).is_within(@limit)
}

pub spec fn Ledger.can_change_limit(self, share: Percentage) -> Bool {
  limit = @limit_at(share)
  @load().is_within(limit) and empty_load(@tool).meets_all(limit, @ratings)
}

// That share of the full limit, rounded down.
pub spec fn Ledger.limit_at(self, share: Percentage) -> Limit {
  claim 100 * result <= share * @full_limit < 100 * (result + 1)

  @full_limit * share / 100
}

// --- Which reason a refusal gives ---

// Each of these says whether this is the reason to give, if the step is refused. The ratings are
// the last to be judged.
pub spec fn Ledger.explains_tool_change(self, refusal: Refusal, tool: Tool) -> Bool {
  if not @parts.is_empty() { return refusal is :holding_parts }
  @blames(refusal, empty_load(tool))
}

pub spec fn Ledger.explains_pick(self, refusal: Refusal, pocket: Str, part: Entry) -> Bool {
  if not @tool.pockets.has(pocket) { return refusal is :no_such_pocket }
  if @parts.has(pocket) { return refusal is :pocket_full }
  @blames(refusal, @load().plus(part))
}

pub spec fn Ledger.explains_release(self, refusal: Refusal, pocket: Str) -> Bool {
  if not @tool.pockets.has(pocket) { return refusal is :no_such_pocket }
  part = @parts.get(pocket) else return refusal is :pocket_empty
  refusal is :over_limit(moment) and @load().minus(part).has_moment(moment)
}

pub spec fn Ledger.explains_limit_change(self, refusal: Refusal, share: Percentage) -> Bool {
  limit = @limit_at(share)
  if not @load().is_within(limit) {
    return refusal == :load_over_new_limit(@totals.moment, limit)
  }

  refusal is :tool_over_new_limit(moment, named)
    and empty_load(@tool).has_moment(moment)
    and named == limit
}

// Whether the refusal has the figure for each rating that this load would pass, and no other.
pub spec fn Ledger.blames(self, refusal: Refusal, load: Figures) -> Bool {
  is_mass_met = meets(load.grams, @ratings.payload)
  is_moment_met = load.is_within(@limit)
  is_inertia_met = meets(load.inertia, @ratings.inertia)
  if is_mass_met and is_inertia_met {
    return refusal is :over_limit(moment) and load.has_moment(moment)
  }

  refusal is :over_ratings(over)
    and (over.grams is none) == is_mass_met
    and (over.moment is none) == is_moment_met
    and (over.inertia is none) == is_inertia_met
    and (is_mass_met or over.grams == load.grams)
    and (is_moment_met or (over.moment is some(moment) and load.has_moment(moment)))
    and (is_inertia_met or (over.inertia is some(figure) and figure.value() == load.inertia))
}

// --- What a step leaves alone ---

pub spec fn Ledger.is_rated_like(self, other: Ledger) -> Bool {
  @limit == other.limit and @full_limit == other.full_limit and @ratings == other.ratings
}

// Whether everything but one pocket's part and the totals is as it was `before`.
pub spec fn Ledger.differs_only_at(self, pocket: Str, before: Ledger) -> Bool {
  @is_rated_like(before) and identical(@tool, before.tool) and every other: Text {
    other == pocket or @parts.get(other) == before.parts.get(other)
  }
}

// Whether everything but the limit in force is as it was `before`.
pub spec fn Ledger.differs_only_in_limit(self, before: Ledger) -> Bool {
  @full_limit == before.full_limit
    and @ratings == before.ratings
    and identical(@tool, before.tool)
    and identical(@parts, before.parts)
    and @totals == before.totals
}
