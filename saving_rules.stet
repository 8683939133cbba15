// What correctly saved evidence is, for the claims in saving.stet.

part of ochiai

// True if each group has some of the total's runs, and no part is listed twice.
pub spec fn SavedEvidence.is_valid<Part: Key>(self) -> Bool {
  (every group in @groups { group.is_valid(@total) }) and every j in 0..@groups.size {
    every i in 0..j {
      every part in @groups[i].parts { not @groups[j].parts.has(part) }
    }
  }
}

spec fn SavedGroup.is_valid<Part: Key>(self, total: SavedTally) -> Bool {
  @tally.failed + @tally.passed > 0
    and @tally.failed <= total.failed
    and @tally.passed <= total.passed
    and has_no_repeats(@parts)
}

spec fn has_no_repeats<Part: Key>(parts: [Part]) -> Bool {
  every j in 0..parts.size {
    every i in 0..j { parts[i] != parts[j] }
  }
}

// True if what's saved has just the counts and the groups of this evidence.
pub spec fn Evidence.is_saved_as(self, saved: SavedEvidence<Part>) -> Bool {
  saved.total.says(@total)
    and (every group in saved.groups {
      every part in group.parts {
        group.tally.says(@tally_of(part))
          and every other: Part { group.parts.has(other) == not @separates(other, part) }
      }
    })
    and every part: Part {
      @tally_of(part) == Tally {} or any group in saved.groups { group.parts.has(part) }
    }
}

spec fn SavedTally.says(self, counts: Tally) -> Bool {
  @failed == counts.failed and @passed == counts.passed
}
