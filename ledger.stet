// The ledger of what a robot's wrist carries.
//
// Each `check_` method answers whether a step is allowed, without taking it. It returns the totals
// that the step would lead to, or fails with the Refusal that the step would fail with.

pub module

must be proved
must not panic

import maps
import ./loads { Entry, Limit, MassMoment, Offset, Totals, inertia, within }

// A gripper: its components, such as cups, cameras and plates, and its pockets, each by name.
pub data Tool { components: Map<Text, Entry> = Map(), pockets: Set<Text> = Set() }

pub type Refusal =
  | over_limit(MassMoment)  // This holds the moment that the step would have caused.
  | no_such_pocket
  | pocket_full
  | pocket_empty
  | holding_parts  // A tool can't be changed until it's empty.

pub type Ledger {
  pub readonly limit: Limit,
  pub readonly tool: Tool,
  pub readonly parts: Map<Text, Entry>,  // Each held part, by the name of its pocket.
  pub readonly totals: Totals,
}
  claim are_sums(@totals, @tool.components, @parts)
  claim within(@totals.moment.x, @totals.moment.y, @totals.moment.z, @limit)
  claim can_carry(@tool, @limit)
  claim every pocket, _ in @parts { @tool.pockets.has(pocket) }

// Whether these totals are the sums over a tool's components and its held parts.
pub spec fn are_sums(
  totals: Totals,
  components: Map<Text, Entry>,
  parts: Map<Text, Entry>,
) -> Bool {
  totals.grams == mass(components) + mass(parts)
    and totals.moment.x == moment_x(components) + moment_x(parts)
    and totals.moment.y == moment_y(components) + moment_y(parts)
    and totals.moment.z == moment_z(components) + moment_z(parts)
    and totals.inertia.value() == inertia(components) + inertia(parts)
}

// The sums as the spec words them. They're kept apart from the code that they judge.
pub spec fn mass(entries: Map<Text, Entry>) -> Int { maps.sum(entries, entry => entry.grams) }

pub spec fn moment_x(entries: Map<Text, Entry>) -> Int {
  maps.sum(entries, entry => entry.grams * entry.offset.x)
}

pub spec fn moment_y(entries: Map<Text, Entry>) -> Int {
  maps.sum(entries, entry => entry.grams * entry.offset.y)
}

pub spec fn moment_z(entries: Map<Text, Entry>) -> Int {
  maps.sum(entries, entry => entry.grams * entry.offset.z)
}

// Whether the wrist can carry this tool when it's empty.
pub spec fn can_carry(tool: Tool, limit: Limit) -> Bool {
  within(moment_x(tool.components), moment_y(tool.components), moment_z(tool.components), limit)
}

// Whether the wrist could carry what it does now, with `grams` more at `offset`.
pub spec fn Ledger.has_room_for(self, grams: Int, offset: Offset) -> Bool {
  within(
    @totals.moment.x + grams * offset.x,
    @totals.moment.y + grams * offset.y,
    @totals.moment.z + grams * offset.z,
    @limit,
  )
}

pub spec fn Ledger.can_pick(self, pocket: Str, part: Entry) -> Bool {
  @tool.pockets.has(pocket) and not @parts.has(pocket) and @has_room_for(part.grams, part.offset)
}

pub spec fn Ledger.can_release(self, pocket: Str) -> Bool {
  @parts.get(pocket) is some(part) and @has_room_for(-part.grams, part.offset)
}

// Whether `moment` is what the wrist would bear with `grams` more at `offset`.
pub spec fn Ledger.would_bear(self, moment: MassMoment, grams: Int, offset: Offset) -> Bool {
  moment.x == @totals.moment.x + grams * offset.x
    and moment.y == @totals.moment.y + grams * offset.y
    and moment.z == @totals.moment.z + grams * offset.z
}

// Whether this is the reason to give, if the step is refused. The limit is the last to be judged.
pub spec fn Ledger.explains_tool_change(self, refusal: Refusal, tool: Tool) -> Bool {
  if not @parts.is_empty() { return refusal is :holding_parts }
  refusal is :over_limit(moment)
    and moment.x == moment_x(tool.components)
    and moment.y == moment_y(tool.components)
    and moment.z == moment_z(tool.components)
}

pub spec fn Ledger.explains_pick(self, refusal: Refusal, pocket: Str, part: Entry) -> Bool {
  if not @tool.pockets.has(pocket) { return refusal is :no_such_pocket }
  if @parts.has(pocket) { return refusal is :pocket_full }
  refusal is :over_limit(moment) and @would_bear(moment, part.grams, part.offset)
}

pub spec fn Ledger.explains_release(self, refusal: Refusal, pocket: Str) -> Bool {
  if not @tool.pockets.has(pocket) { return refusal is :no_such_pocket }
  part = @parts.get(pocket) else return refusal is :pocket_empty
  refusal is :over_limit(moment) and @would_bear(moment, -part.grams, part.offset)
}

// Whether everything but one pocket's part and the totals is as it was `before`.
pub spec fn Ledger.differs_only_at(self, pocket: Str, before: Ledger) -> Bool {
  @limit == before.limit and identical(@tool, before.tool) and every other: Text {
    other == pocket or @parts.get(other) == before.parts.get(other)
  }
}

// Starts with a bare flange.
pub fn Ledger.new(limit: Limit) -> Ledger {
  claim result.limit == limit and result.parts.is_empty()
  claim result.tool.components.is_empty() and result.tool.pockets.is_empty()

  Ledger { limit, tool: Tool {}, parts: Map(), totals: Totals.of(Map()) }
}

pub fn Ledger.check_tool_change(self, tool: Tool) -> Totals fails Refusal {
  claim succeeds == (@parts.is_empty() and can_carry(tool, @limit))
  claim if fails refusal { @explains_tool_change(refusal, tool) }
  claim if succeeds { are_sums(result, tool.components, @parts) }

  if not @parts.is_empty() { fail :holding_parts }
  @unless_over_limit(Totals.of(tool.components))
}

// Replaces the whole tool. It's judged as one, so a counterweight may come after what it balances.
pub fn Ledger.change_tool(edit self, tool: Tool) fails Refusal {
  claim succeeds == ((old @parts).is_empty() and can_carry(tool, old @limit))
  claim if fails refusal { @explains_tool_change(refusal, tool) }
  claim if fails { identical(self, old self) }
  claim if succeeds {
    identical(@tool, tool) and @parts.is_empty() and @limit == old @limit
  }

  @totals = @check_tool_change(tool)
  @tool = tool
}

pub fn Ledger.check_pick(self, pocket: Str, part: Entry) -> Totals fails Refusal {
  claim succeeds == @can_pick(pocket, part)
  claim if fails refusal { @explains_pick(refusal, pocket, part) }

  if not @tool.pockets.has(pocket) { fail :no_such_pocket }
  if @parts.has(pocket) { fail :pocket_full }
  @unless_over_limit(@totals.plus(part))
}

// Puts a part in an empty pocket.
pub fn Ledger.pick(edit self, pocket: Str, part: Entry) fails Refusal {
  claim succeeds == (old self).can_pick(pocket, part)
  claim if fails refusal { @explains_pick(refusal, pocket, part) }
  claim if fails { identical(self, old self) }
  claim if succeeds {
    @parts.get(pocket) == part and @differs_only_at(pocket, old self)
  }

  claim if succeeds { @totals == (old self).check_pick(pocket, part) }

  @totals = @check_pick(pocket, part)
  @parts[pocket] = part
}

pub fn Ledger.check_release(self, pocket: Str) -> Totals fails Refusal {
  claim succeeds == @can_release(pocket)
  claim if fails refusal { @explains_release(refusal, pocket) }

  if not @tool.pockets.has(pocket) { fail :no_such_pocket }
  part = @parts.get(pocket) else fail :pocket_empty
  @unless_over_limit(@totals.minus(part))
}

// Lets go of a pocket's part. That's refused if the rest would be past the limit without it.
pub fn Ledger.release(edit self, pocket: Str) fails Refusal {
  claim succeeds == (old self).can_release(pocket)
  claim if fails refusal { @explains_release(refusal, pocket) }
  claim if fails { identical(self, old self) }
  claim if succeeds {
    not @parts.has(pocket) and @differs_only_at(pocket, old self)
  }

  claim if succeeds { @totals == (old self).check_release(pocket) }

  @totals = @check_release(pocket)
  @parts.swap_remove(pocket)
}

// Lets go of every part at once. It's never refused, even if no part could be released by itself.
pub fn Ledger.release_all(edit self) {
  claim @parts.is_empty() and identical(@tool, old @tool) and @limit == old @limit

  @totals = Totals.of(@tool.components)
  @parts.clear()
}

fn Ledger.unless_over_limit(self, totals: Totals) -> Totals fails Refusal {
  if not totals.moment.is_within(@limit) { fail :over_limit(totals.moment) }
  totals
}
