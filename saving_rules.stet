// What correctly saved evidence is, for the claims in saving.stet.

part of ochiai

pub spec fn SavedEvidence.is_valid<Part: Key>(self) -> Bool {
  @has_valid_groups() and if @kept_failures is some(kept) { kept.is_valid(@total, @groups) }
}

// True if each group has some of the total's runs, and no part is listed twice.
spec fn SavedEvidence.has_valid_groups<Part: Key>(self) -> Bool {
  (every group in @groups { group.is_valid(@total) }) and every j in 0..@groups.size {
    every i in 0..j {
      every part in @groups[i].parts { not @groups[j].parts.has(part) }
    }
  }
}

spec fn SavedGroup.is_valid<Part: Key>(self, total: SavedTally) -> Bool {
  @tally.failed + @tally.passed > 0
    and @tally.failed <= total.failed
    and @tally.passed <= total.passed
    and has_no_repeats(@parts)
}

// True if these and those not kept come to the total, each is of whole groups, and each part's
// failures are those that were kept and at most all of the others.
spec fn SavedFailures.is_valid<Part: Key>(
  self,
  total: SavedTally,
  groups: [SavedGroup<Part>],
) -> Bool {
  @runs.sum(run => run.times) + @not_kept == total.failed
    and (every run in @runs { is_made_of(run.parts, groups) })
    and every group in groups {
      every part in group.parts {
        0 <= group.tally.failed - times_with(@runs, part) <= @not_kept
      }
    }
}

spec fn is_made_of<Part: Key>(parts: [Part], groups: [SavedGroup<Part>]) -> Bool {
  (every part in parts {
    any group in groups { group.parts.has(part) }
  })
    and every group in groups {
      every a in group.parts {
        every b in group.parts { parts.has(a) == parts.has(b) }
      }
    }
}

spec fn times_with<Part: Key>(runs: [SavedFailure<Part>], part: Part) -> Int {
  runs.sum(run => if run.parts.has(part) { run.times } else { 0 })
}

// True if these runs give every count that the kept failures do.
spec fn are_saved_as<Part: Key + Copy + Owned>(
  kept: Failures<Part>,
  runs: [SavedFailure<Part>],
) -> Bool {
  kept.count == runs.sum(run => run.times)
    and (every part: Part { kept.count_with(part) == times_with(runs, part) })
    and (every named: List<Part> {
      kept.left(named) == runs.sum(run => if is_left(run.parts, named) { run.times } else { 0 })
    })
    and every named: List<Part> {
      every part: Part {
        kept.left_with(named, part)
          == runs.sum(run => if is_left(run.parts, named) and run.parts.has(part) {
            run.times
          } else {
            0
          })
      }
    }
}

// True if what's saved has just the counts, the groups and the kept failures of this evidence.
pub spec fn Evidence.is_saved_as(self, saved: SavedEvidence<Part>) -> Bool {
  @has_groups_saved_as(saved)
    and @keeps_failures == (saved.kept_failures is not none)
    and if saved.kept_failures is some(kept) { are_saved_as(@failures, kept.runs) }
}

spec fn Evidence.has_groups_saved_as(self, saved: SavedEvidence<Part>) -> Bool {
  saved.total.says(@total)
    and (every group in saved.groups {
      every part in group.parts {
        group.tally.says(@tally_of(part))
          and every other: Part { group.parts.has(other) == not @separates(other, part) }
      }
    })
    and every part: Part {
      @tally_of(part) == Tally {} or any group in saved.groups { group.parts.has(part) }
    }
}

spec fn SavedTally.says(self, counts: Tally) -> Bool {
  @failed == counts.failed and @passed == counts.passed
}
