// The layout of a saved batch. As in saving.stet, users keep a copy of this code (RELEASING.md).

part of ochiai

import bytes { Bytes }
import json { Json }

// Despite their names, `groups` is a list of entries, and a SavedGroup is any one of them. They're
// in this order, and only evidence that keeps its failures has the last three:
// - each group
// - the divider, which has no parts and no runs
// - the count of the failures that weren't kept, which has no parts
// - each different kept failure, with the number of times that it happened.
//
// Failures have no field of their own. Bytes name even a field that's none, which would change the
// other kind's saved form.
pub data SavedEvidence<Part> { total: SavedTally, groups: List<SavedGroup<Part>> }
pub data SavedGroup<Part> { parts: List<Part>, tally: SavedTally }

pub SavedEvidence<Part: Json> is Json
pub SavedEvidence<Part: Bytes<For>> is Bytes

fn SavedGroup.of_failures(take parts: List<Part>, failed: Count) -> SavedGroup<Part> {
  SavedGroup { parts, tally: SavedTally { failed, passed: 0 } }
}

// No valid group is like this, so an older build refuses the batch, and doesn't misread it.
fn SavedGroup.is_divider(self) -> Bool { @parts.is_empty() and @tally.counts().runs() == 0 }

// A Tally without its defaults. With them, a count that was missing or misspelt would be read as 0,
// which could clear the part that's at fault.
pub data SavedTally { failed: Count, passed: Count } where failed <= tally.max_runs - passed

fn SavedTally.new(counts: Tally) -> SavedTally {
  SavedTally { failed: counts.failed, passed: counts.passed }
}

fn SavedTally.counts(self) -> Tally { Tally { failed: @failed, passed: @passed } }

// Returns true if this has all or none of the total's failures, and all or none of its passes. Only
// such counts tell just which runs a part was in.
fn SavedTally.is_all_or_none_of(self, total: SavedTally) -> Bool {
  (@failed == 0 or @failed == total.failed) and (@passed == 0 or @passed == total.passed)
}
