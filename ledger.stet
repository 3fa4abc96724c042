// The ledger of what a robot's wrist carries.
//
// Each `check_` method answers whether a step is allowed, without taking it. It returns the totals
// or the limit that the step would lead to, or fails with the Refusal that the step would fail
// with. The terms that the claims use, such as `can_pick`, are in ledger_rules.stet.

pub module

part ledger_rules

must be proved
must not panic

import ./loads {
  Entry, Inertia, Limit, MassMoment, Offset, Percentage, Ratings, Totals, inertia, inertia_of, mass,
  meets, moment_x, moment_y, moment_z, within,
}

// A gripper: its components, such as cups, cameras and plates, and its pockets, each by name.
// Build one with `Tool.new`, since a Map or a Set of your own drops a repeated name silently.
pub data Tool { components: Map<Text, Entry> = Map(), pockets: Set<Text> = Set() }

// A name that's listed twice among a tool's components, or among its pockets.
pub type RepeatedName = component(Text) | pocket(Text)

pub RepeatedName is Shown {
  fn text(self) -> Text {
    match self {
      :component(name) => "the tool has a second component named {name}"
      :pocket(name) => "the tool has a second pocket named {name}"
    }
  }
}

// Builds a tool from all that's listed. A component and a pocket may share a name.
pub fn Tool.new(components: [(Text, Entry)], pockets: [Text]) -> Tool fails RepeatedName {
  claim succeeds
    == (components.all_distinct(named => named.0) and pockets.all_distinct(name => name))
  claim if fails repeated {
    match repeated {
      :component(name) => components.count(named => named.0 == name) > 1
      :pocket(name) => pockets.count(listed => listed == name) > 1
    }
  }

  // Nothing that's listed is dropped or changed, and nothing is added.
  claim if succeeds {
    result.components.size == components.size
      and every named in components { result.components.get(named.0) == named.1 }
  }

  claim if succeeds {
    result.pockets.size == pockets.size and every name in pockets { result.pockets.has(name) }
  }

  // The harm that a lost component does is a tool that looks lighter than it is.
  claim if succeeds {
    mass(result.components) == components.sum(named => named.1.grams)
  }

  var tool = Tool {}
  for at, (name, entry) in components {
    invariant every key, _ in tool.components {
      any i in 0..at { components[i].0 == key }
    }

    if tool.components.has(name) { fail :component(name) }
    tool.components[name] = entry
  }

  for at, name in pockets {
    invariant every key in tool.pockets { pockets[..at].count(listed => listed == key) > 0 }

    if not tool.pockets.add(name) { fail :pocket(name) }
  }

  tool
}

// The figure that a step would have caused for each rating that it would pass, and none for the
// rest.
pub data Overload { grams: i128?, moment: MassMoment?, inertia: Inertia? }

// An overload has two cases, since callers match on both. `over_limit` is from when only the moment
// was rated, and it lets a caller who gives no Ratings ignore `over_ratings`, which they never get.
pub type Refusal =
  | over_limit(MassMoment)  // Only the moment would be too much, and this is what it would be.
  | over_ratings(Overload)  // The mass or the inertia would be, and perhaps the moment too.
  | no_such_pocket
  | pocket_full
  | pocket_empty
  | holding_parts  // A tool can't be changed until it's empty.
  | load_over_new_limit(moment: MassMoment, limit: Limit)  // The present moment is too much for it.
  | tool_over_new_limit(moment: MassMoment, limit: Limit)  // Only the empty tool's moment is.

pub type Ledger {
  pub readonly limit: Limit,       // The moment's limit that's in force.
  pub readonly full_limit: Limit,  // The one that the ledger started with.
  pub readonly ratings: Ratings,
  pub readonly tool: Tool,
  pub readonly tool_moment: MassMoment,  // The moment when the tool is empty.
  pub readonly parts: Map<Text, Entry>,  // Each held part, by the name of its pocket.
  pub readonly totals: Totals,
}
  claim @limit <= @full_limit
  claim are_sums(@totals, @tool.components, @parts)
  claim empty_load(@tool).has_moment(@tool_moment)
  claim within(@totals.moment.x, @totals.moment.y, @totals.moment.z, @limit)
  claim meets(@totals.grams, @ratings.payload) and meets(@totals.inertia.value(), @ratings.inertia)
  claim empty_load(@tool).meets_all(@limit, @ratings)
  claim every pocket, _ in @parts { @tool.pockets.has(pocket) }

// Starts with a bare flange. `limit` is on the moment's length, in gram-millimetres.
pub fn Ledger.new(limit: Limit, ratings: Ratings = Ratings {}) -> Ledger {
  claim result.limit == limit and result.full_limit == limit
  claim result.ratings == ratings and result.parts.is_empty()
  claim result.tool.components.is_empty() and result.tool.pockets.is_empty()

  totals = Totals.of(Map())
  Ledger {
    limit,
    full_limit: limit,
    ratings,
    tool: Tool {},
    tool_moment: totals.moment,
    parts: Map(),
    totals,
  }
}

pub fn Ledger.check_tool_change(self, tool: Tool) -> Totals fails Refusal {
  claim succeeds == @can_change_tool(tool)
  claim if fails refusal { @explains_tool_change(refusal, tool) }
  claim if succeeds { are_sums(result, tool.components, @parts) }

  if not @parts.is_empty() { fail :holding_parts }
  @unless_overloaded(Totals.of(tool.components))
}

// Replaces the whole tool. It's judged as one, so a counterweight may come after what it balances.
pub fn Ledger.change_tool(edit self, tool: Tool) fails Refusal {
  claim succeeds == (old self).can_change_tool(tool)
  claim if fails refusal { @explains_tool_change(refusal, tool) }
  claim if fails { identical(self, old self) }
  claim if succeeds {
    identical(@tool, tool) and @parts.is_empty() and @is_rated_like(old self)
  }

  @totals = @check_tool_change(tool)
  @tool = tool
  @tool_moment = @totals.moment
}

pub fn Ledger.check_pick(self, pocket: Str, part: Entry) -> Totals fails Refusal {
  claim succeeds == @can_pick(pocket, part)
  claim if fails refusal { @explains_pick(refusal, pocket, part) }

  if not @tool.pockets.has(pocket) { fail :no_such_pocket }
  if @parts.has(pocket) { fail :pocket_full }
  @unless_overloaded(@totals.plus(part))
}

// Puts a part in an empty pocket.
pub fn Ledger.pick(edit self, pocket: Str, part: Entry) fails Refusal {
  claim succeeds == (old self).can_pick(pocket, part)
  claim if fails refusal { @explains_pick(refusal, pocket, part) }
  claim if fails { identical(self, old self) }
  claim if succeeds {
    @parts.get(pocket) == part and @differs_only_at(pocket, old self)
  }

  claim if succeeds { @totals == (old self).check_pick(pocket, part) }

  @totals = @check_pick(pocket, part)
  @parts[pocket] = part
}

pub fn Ledger.check_release(self, pocket: Str) -> Totals fails Refusal {
  claim succeeds == @can_release(pocket)
  claim if fails refusal { @explains_release(refusal, pocket) }

  if not @tool.pockets.has(pocket) { fail :no_such_pocket }
  part = @parts.get(pocket) else fail :pocket_empty
  @unless_overloaded(@totals.minus(part))
}

// Lets go of a pocket's part. That's refused if the rest would be past the limit without it.
pub fn Ledger.release(edit self, pocket: Str) fails Refusal {
  claim succeeds == (old self).can_release(pocket)
  claim if fails refusal { @explains_release(refusal, pocket) }
  claim if fails { identical(self, old self) }
  claim if succeeds {
    not @parts.has(pocket) and @differs_only_at(pocket, old self)
  }

  claim if succeeds { @totals == (old self).check_release(pocket) }

  @totals = @check_release(pocket)
  @parts.swap_remove(pocket)
}

// Lets go of every part at once. It's never refused, even if no part could be released by itself.
pub fn Ledger.release_all(edit self) {
  claim @parts.is_empty() and identical(@tool, old @tool) and @is_rated_like(old self)

  @totals = Totals.of(@tool.components)
  @parts.clear()
}

pub fn Ledger.check_limit_change(self, share: Percentage) -> Limit fails Refusal {
  claim succeeds == @can_change_limit(share)
  claim if fails refusal { @explains_limit_change(refusal, share) }
  claim if succeeds { result == @limit_at(share) }

  limit = Int(i128(@full_limit) * share / 100)
  if not @totals.moment.is_within(limit) { fail :load_over_new_limit(@totals.moment, limit) }

  // The parts may be balancing the tool, and `release_all` has to stay safe without them.
  if not @tool_moment.is_within(limit) { fail :tool_over_new_limit(@tool_moment, limit) }
  limit
}

// Puts that share of the full limit in force, rounded down, until the next such change. That's
// refused if the load would be past it, either as it is or with the tool empty.
pub fn Ledger.change_limit(edit self, share: Percentage) fails Refusal {
  claim succeeds == (old self).can_change_limit(share)
  claim if fails refusal { @explains_limit_change(refusal, share) }
  claim if fails { identical(self, old self) }
  claim if succeeds {
    @limit == (old self).limit_at(share) and @differs_only_in_limit(old self)
  }

  @limit = @check_limit_change(share)
}

fn Ledger.unless_overloaded(self, take totals: Totals) -> Totals fails Refusal {
  is_mass_over = @ratings.payload is some(payload) and totals.grams > payload
  is_moment_over = not totals.moment.is_within(@limit)
  is_inertia_over = @ratings.inertia is some(most) and not totals.inertia.is_within(most)

  if is_mass_over or is_inertia_over {
    fail :over_ratings(Overload {
      grams: if is_mass_over { totals.grams } else { none },
      moment: if is_moment_over { totals.moment } else { none },
      inertia: if is_inertia_over { totals.inertia } else { none },
    })
  }

  if is_moment_over { fail :over_limit(totals.moment) }
  totals
}
