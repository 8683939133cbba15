// Lets evidence be written as JSON or bytes, so that batches from several processes can be merged.
// Labels mean nothing outside one Evidence, so it's saved as its groups.

part of ochiai

import bytes { Bytes }
import json { Json }

pub data SavedEvidence<Part> { total: Tally, groups: List<SavedGroup<Part>> }
pub data SavedGroup<Part> { parts: List<Part>, tally: Tally }

pub SavedEvidence<Part: Json> is Json
pub SavedEvidence<Part: Bytes<For>> is Bytes

pub Evidence<Part: Key + Copy + Owned> is StandIn {
  rejection = "must list each part once, with at least one run and no more than the total"

  fn stand_in(self) -> SavedEvidence<Part> {
    groups = @grouped(@histories.keys())
    SavedEvidence {
      total: @total,
      groups: groups.map(group => SavedGroup { parts: group.parts, tally: group.tally }),
    }
  }

  fn from_stand_in(take saved: SavedEvidence<Part>) -> Evidence<Part>? {
    var histories = Map<Part, History>(), label = unseen + 1
    for group in saved.groups {
      if group.tally.runs() == 0 or not group.tally.is_within(saved.total) { return none }
      for part in group.parts {
        if histories.has(part) { return none }
        histories[part] = History { tally: group.tally, label }
      }

      label += 1
    }

    Evidence { total: saved.total, histories, next_label: label }
  }
}
