// The layout of a saved batch. No other code knows which entry goes where.

part of ochiai

import bytes { Bytes }
import json { Json }

// Despite their names, `groups` is a list of entries, and a SavedGroup is any one of them. They're
// in this order, and only evidence that keeps its failures has the last three:
// - each group
// - the divider, which has no parts and no runs
// - the count of the failures that weren't kept, which has no parts
// - each different kept failure, with the number of times that it happened.
//
// Failures have no field of their own. Bytes name even a field that's none, which would change the
// other kind's saved form.
pub data SavedEvidence<Part> { total: SavedTally, groups: List<SavedGroup<Part>> }
pub data SavedGroup<Part> { parts: List<Part>, tally: SavedTally }

pub SavedEvidence<Part: Json> is Json
pub SavedEvidence<Part: Bytes<For>> is Bytes

fn SavedGroup.of_failures(take parts: List<Part>, failed: Count) -> SavedGroup<Part> {
  SavedGroup { parts, tally: SavedTally { failed, passed: 0 } }
}

// No valid group is like this, so an older build refuses the batch, and doesn't misread it.
fn SavedGroup.divider() -> SavedGroup<Part> { SavedGroup.of_failures([], 0) }

fn SavedGroup.is_divider(self) -> Bool { @parts.is_empty() and @tally.counts().runs() == 0 }

// Adds the failures to a batch that has only groups. Those that weren't kept follow from the total,
// but unless they're listed too, a run that was lost from the batch would pass for one of them.
fn SavedEvidence.add_failures<Part: Key>(
  edit self,
  not_kept: Count,
  take kept: List<SavedGroup<Part>>,
) {
  proved require not @has_divider(), every run in kept { run.tally.passed == 0 }
  claim @total == old @total and @own_groups() == (old self).own_groups()
  claim @has_divider() and @is_laid_out()
  claim @count_not_kept() == not_kept and @kept_failures() == old kept

  @groups.push(SavedGroup.divider())
  @groups.push(SavedGroup.of_failures([], not_kept))
  @groups.append(kept)
}

// A batch's entries, told apart. It has no `failures` if it's of the kind that keeps none.
type Sections<Part> { groups: [SavedGroup<Part>], failures: SavedFailures<Part>? }
type SavedFailures<Part> { not_kept: Count, kept: [SavedGroup<Part>] }

// Returns none if what follows the divider isn't laid out as it should be.
fn SavedEvidence.sections<Part: Key>(self) -> Sections<Part>? {
  claim never panics
  claim (result is not none) == @is_laid_out()
  claim if result is some(sections) {
    sections.groups == @own_groups()
      and if sections.failures is some(failures) {
        @has_divider()
          and failures.not_kept == @count_not_kept()
          and failures.kept == @kept_failures()
      } else {
        not @has_divider()
      }
  }

  divider_at = @groups.find_where(entry => entry.is_divider())
    else return Sections { groups: @groups, failures: none }
  count_at = divider_at + 1
  count = try @groups.get(count_at)
  kept = @groups[count_at + 1..]
  if not count.parts.is_empty() or count.tally.passed > 0 { return none }
  if kept.any(run => run.tally.passed > 0) { return none }

  failures = SavedFailures { not_kept: count.tally.failed, kept }
  Sections { groups: @groups[..divider_at], failures }
}

// A Tally without its defaults. With them, a count that was missing or misspelt would be read as 0,
// which could clear the part that's at fault.
pub data SavedTally { failed: Count, passed: Count } where failed <= tally.max_runs - passed

fn SavedTally.new(counts: Tally) -> SavedTally {
  SavedTally { failed: counts.failed, passed: counts.passed }
}

fn SavedTally.counts(self) -> Tally { Tally { failed: @failed, passed: @passed } }

// Returns true if this has all or none of the total's failures, and all or none of its passes. Only
// such counts tell just which runs a part was in.
fn SavedTally.is_all_or_none_of(self, total: SavedTally) -> Bool {
  (@failed == 0 or @failed == total.failed) and (@passed == 0 or @passed == total.passed)
}
