// What correctly saved evidence is, for the claims in saving.stet.

part of ochiai

pub spec fn SavedEvidence.is_valid<Part: Key>(self) -> Bool {
  are_valid_groups(@own_groups(), @total)
    and has_no_split(@own_groups(), @total)
    and if @has_divider() {
      are_valid_failures(@failure_entries(), @total, @own_groups())
    }
}

// How many entries come before the first that has no parts and no runs.
spec fn SavedEvidence.group_count(self) -> Int {
  @groups.find_where(entry => entry.parts.size + entry.tally.failed + entry.tally.passed == 0)
    else @groups.size
}

spec fn SavedEvidence.has_divider(self) -> Bool { @group_count() < @groups.size }

spec fn SavedEvidence.own_groups(self) -> [SavedGroup<Part>] { @groups[..@group_count()] }

// The entries after the divider.
spec fn SavedEvidence.failure_entries(self) -> [SavedGroup<Part>] {
  if @has_divider() { @groups[@group_count() + 1..] } else { [] }
}

// True if those entries start with a count that has no parts, and none of them has passes.
spec fn lists_failures<Part>(entries: [SavedGroup<Part>]) -> Bool {
  entries.size > 0
    and entries[0].parts.size == 0
    and every entry in entries { entry.tally.passed == 0 }
}

// How many failures those entries say weren't kept.
spec fn not_kept_in<Part>(entries: [SavedGroup<Part>]) -> Int {
  if entries.size > 0 { entries[0].tally.failed } else { 0 }
}

// The failures that they say were.
spec fn kept_in<Part>(entries: [SavedGroup<Part>]) -> [SavedGroup<Part>] {
  if entries.size > 0 { entries[1..] } else { [] }
}

// True if each group has some of the total's runs, and no part is listed twice.
spec fn are_valid_groups<Part: Key>(groups: [SavedGroup<Part>], total: SavedTally) -> Bool {
  (every group in groups { group.is_valid(total) }) and every j in 0..groups.size {
    every i in 0..j {
      every part in groups[i].parts { not groups[j].parts.has(part) }
    }
  }
}

spec fn SavedGroup.is_valid<Part: Key>(self, total: SavedTally) -> Bool {
  @tally.failed + @tally.passed > 0
    and @tally.failed <= total.failed
    and @tally.passed <= total.passed
    and has_no_repeats(@parts)
}

// True unless two groups that have parts have the same counts, with none or all of the total's
// failures, and none or all of its passes.
spec fn has_no_split<Part>(groups: [SavedGroup<Part>], total: SavedTally) -> Bool {
  every j in 0..groups.size {
    every i in 0..j { not is_split(groups[i], groups[j], total) }
  }
}

spec fn is_split<Part>(a: SavedGroup<Part>, b: SavedGroup<Part>, total: SavedTally) -> Bool {
  a.parts.size > 0
    and b.parts.size > 0
    and a.tally == b.tally
    and (a.tally.failed == 0 or a.tally.failed == total.failed)
    and (a.tally.passed == 0 or a.tally.passed == total.passed)
}

// True if these come to the total, each is of whole groups, and each part's failures are those that
// were kept and at most all of the others.
spec fn are_valid_failures<Part: Key>(
  entries: [SavedGroup<Part>],
  total: SavedTally,
  groups: [SavedGroup<Part>],
) -> Bool {
  (not_kept, runs) = (not_kept_in(entries), kept_in(entries))
  lists_failures(entries)
    and runs.sum(run => run.tally.failed) + not_kept == total.failed
    and (every run in runs { is_made_of(run.parts, groups) })
    and every group in groups {
      every part in group.parts { 0 <= group.tally.failed - times_with(runs, part) <= not_kept }
    }
}

spec fn is_made_of<Part: Key>(parts: [Part], groups: [SavedGroup<Part>]) -> Bool {
  (every part in parts {
    any group in groups { group.parts.has(part) }
  })
    and every group in groups {
      every a in group.parts {
        every b in group.parts { parts.has(a) == parts.has(b) }
      }
    }
}

spec fn times_with<Part: Key>(runs: [SavedGroup<Part>], part: Part) -> Int {
  runs.sum(run => if run.parts.has(part) { run.tally.failed } else { 0 })
}

// True if these runs give every count that the kept failures do.
spec fn are_saved_as<Part: Key + Copy + Owned>(
  kept: Failures<Part>,
  runs: [SavedGroup<Part>],
) -> Bool {
  kept.count == runs.sum(run => run.tally.failed)
    and (every part: Part { kept.count_with(part) == times_with(runs, part) })
    and (every named: List<Part> {
      kept.left(named)
        == runs.sum(run => if is_left(run.parts, named) { run.tally.failed } else { 0 })
    })
    and every named: List<Part> {
      every part: Part {
        kept.left_with(named, part)
          == runs.sum(run => if is_left(run.parts, named) and run.parts.has(part) {
            run.tally.failed
          } else {
            0
          })
      }
    }
}

// True if what's saved has just the counts, the groups and the kept failures of this evidence.
pub spec fn Evidence.is_saved_as(self, saved: SavedEvidence<Part>) -> Bool {
  saved.total.says(@total)
    and @has_groups(saved.own_groups())
    and @keeps_failures == saved.has_divider()
    and if saved.has_divider() {
      saved.failure_entries().size > 0 and are_saved_as(@failures, kept_in(saved.failure_entries()))
    }
}

spec fn Evidence.has_groups(self, groups: [SavedGroup<Part>]) -> Bool {
  (every group in groups {
    every part in group.parts {
      group.tally.says(@tally_of(part))
        and every other: Part { group.parts.has(other) == not @separates(other, part) }
    }
  })
    and every part: Part {
      @tally_of(part) == Tally {} or any group in groups { group.parts.has(part) }
    }
}

spec fn SavedTally.says(self, counts: Tally) -> Bool {
  @failed == counts.failed and @passed == counts.passed
}
