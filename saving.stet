// Lets evidence be written as JSON or bytes, so that batches from several processes can be merged.
// Labels mean nothing outside one Evidence, so it's saved as its groups.

part of ochiai

import bytes { Bytes }
import json { Json }

pub data SavedEvidence<Part> { total: SavedTally, groups: List<SavedGroup<Part>> }
pub data SavedGroup<Part> { parts: List<Part>, tally: SavedTally }

// A Tally without its defaults. With them, a count that was missing or misspelt would be read as 0,
// which could clear the part that's at fault.
pub data SavedTally { failed: Count, passed: Count } where failed <= tally.max_runs - passed

fn SavedTally.new(counts: Tally) -> SavedTally {
  SavedTally { failed: counts.failed, passed: counts.passed }
}

fn SavedTally.counts(self) -> Tally { Tally { failed: @failed, passed: @passed } }

pub SavedEvidence<Part: Json> is Json
pub SavedEvidence<Part: Bytes<For>> is Bytes

pub Evidence<Part: Key + Copy + Owned> is StandIn {
  rejection = "must list each part once, with at least one run and no more than the total"

  fn stand_in(self) -> SavedEvidence<Part> {
    claim never panics
    claim result.is_valid() and @is_saved_as(result)

    groups = @grouped(@histories.keys())
    SavedEvidence {
      total: SavedTally(@total),
      groups: groups.map(group => SavedGroup {
        parts: group.parts,
        tally: SavedTally(group.tally),
      }),
    }
  }

  fn from_stand_in(take saved: SavedEvidence<Part>) -> Evidence<Part>? {
    claim never panics
    claim (result is not none) == saved.is_valid()
    claim if result is some(evidence) { evidence.is_saved_as(saved) }

    total = saved.total.counts()
    var histories = Map<Part, History>(), label = unseen + 1
    for index, group in saved.groups {
      invariant label == index + 1
      invariant is_loaded(histories, saved.groups, index, [])

      // Every group so far has passed the checks below.
      invariant every done in saved.groups[..index] { done.is_valid(saved.total) }

      counts = group.tally.counts()
      if counts.runs() == 0 or not counts.is_within(total) { return none }
      for at, part in group.parts {
        invariant is_loaded(histories, saved.groups, index, group.parts[..at])
        invariant has_no_repeats(group.parts[..at])

        if histories.has(part) { return none }
        histories[part] = History { tally: counts, label }
      }

      label += 1
    }

    Evidence {
      total,
      keeps_failures: false,
      histories,
      next_label: label,
      failures: Failures.new(),
    }
  }
}
