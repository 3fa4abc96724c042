// Rules that span several calls. These functions are only here to be proved, for all arguments.

must be proved

import ./ledger { Ledger }
import ./loads { Entry }

// The part that was just picked can always be released, and the ledger is then as it was.
pub fn release_undoes_pick(before: Ledger, pocket: Str, part: Entry) -> Bool {
  claim result

  var ledger = copy before
  ledger.pick(pocket, part) catch _ { return ledger.totals == before.totals }
  ledger.release(pocket) catch _ { return false }
  ledger.totals == before.totals and ledger.parts == before.parts
}

// If another part was picked in between, it's as if only that one had been.
pub fn release_keeps_a_later_pick(
  before: Ledger,
  first_pocket: Str,
  first: Entry,
  second_pocket: Str,
  second: Entry,
) -> Bool {
  claim if succeeds { result }

  var ledger = copy before
  ledger.pick(first_pocket, first)
  ledger.pick(second_pocket, second)
  ledger.release(first_pocket)
  ledger.totals == before.check_pick(second_pocket, second)
}

// Nothing drifts: whatever two ledgers have been through, the same entries give the same totals.
pub proof fn totals_depend_only_on_entries(a: Ledger, b: Ledger) {
  require a.tool.components == b.tool.components, a.parts == b.parts

  claim a.totals == b.totals

  permutation_of_equal_maps(a.tool.components, b.tool.components)
  permutation_of_equal_maps(a.parts, b.parts)
}
