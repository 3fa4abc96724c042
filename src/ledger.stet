// The ledger of what a robot's wrist carries.
//
// Each `check_` method answers whether a step is allowed, without taking it. It returns the totals
// that the step would lead to, or fails with the Refusal that the step would fail with.

must not panic

import maps
import ./loads { Entry, Limit, MassMoment, Totals, within }

// A gripper: its components, such as cups, cameras and plates, and its pockets, each by name.
pub data Tool { components: Map<Text, Entry> = Map(), pockets: Set<Text> = Set() }

pub type Refusal =
  | over_limit(MassMoment)  // This holds the moment that the step would have caused.

pub type Ledger { pub readonly limit: Limit, pub readonly tool: Tool, pub readonly totals: Totals }
  claim @totals.grams == mass(@tool.components)
  claim @totals.moment.x == moment_x(@tool.components)
  claim @totals.moment.y == moment_y(@tool.components)
  claim @totals.moment.z == moment_z(@tool.components)
  claim within(@totals.moment.x, @totals.moment.y, @totals.moment.z, @limit)

// The sums as the spec words them. They're kept apart from the code that they judge.
pub spec fn mass(entries: Map<Text, Entry>) -> Int { maps.sum(entries, entry => entry.grams) }

pub spec fn moment_x(entries: Map<Text, Entry>) -> Int {
  maps.sum(entries, entry => entry.grams * entry.offset.x)
}

pub spec fn moment_y(entries: Map<Text, Entry>) -> Int {
  maps.sum(entries, entry => entry.grams * entry.offset.y)
}

pub spec fn moment_z(entries: Map<Text, Entry>) -> Int {
  maps.sum(entries, entry => entry.grams * entry.offset.z)
}

// Whether the wrist can carry this tool when it's empty.
pub spec fn can_carry(tool: Tool, limit: Limit) -> Bool {
  within(moment_x(tool.components), moment_y(tool.components), moment_z(tool.components), limit)
}

// Starts with a bare flange.
pub fn Ledger.new(limit: Limit) -> Ledger {
  claim result.limit == limit
  claim result.tool.components.is_empty() and result.tool.pockets.is_empty()

  Ledger { limit, tool: Tool {}, totals: Totals.of(Map()) }
}

pub fn Ledger.check_tool_change(self, tool: Tool) -> Totals fails Refusal {
  claim succeeds == can_carry(tool, @limit)

  @unless_over_limit(Totals.of(tool.components))
}

// Replaces the whole tool. It's judged as one, so a counterweight may come after what it balances.
pub fn Ledger.change_tool(edit self, tool: Tool) fails Refusal {
  claim succeeds == can_carry(tool, old @limit)
  claim if fails { identical(self, old self) }
  claim if succeeds { identical(@tool, tool) and @limit == old @limit }

  @totals = @check_tool_change(tool)
  @tool = tool
}

fn Ledger.unless_over_limit(self, totals: Totals) -> Totals fails Refusal {
  if not totals.moment.is_within(@limit) { fail :over_limit(totals.moment) }
  totals
}
