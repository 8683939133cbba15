// What a correct ranking of what's left is, for the claims in whats_left.stet.

part of ochiai

// How many kept failures involved none of the named parts.
pub spec fn Evidence.failures_left(self, named: [Part]) -> Int { @failures.left(named) }

// How many of those involved this part.
pub spec fn Evidence.failures_left_with(self, named: [Part], part: Part) -> Int {
  @failures.left_with(named, part)
}

// True if these groups are the ranking of what's left after the named parts.
pub spec fn Evidence.is_ranking_without(
  self,
  named: [Part],
  groups: [Group<Part>],
  before: fn(Part, Part) -> Bool,
) -> Bool {
  (every group in groups {
    @is_group_without(named, group) and group.parts.strictly_sorted(before)
  })
    and (every part: Part {
      if @tally_of(part).runs() > 0 {
        any group in groups { group.parts.has(part) }
      }
    })
    and every j in 0..groups.size {
      every i in 0..j { ranks_above(groups[i], groups[j], before) }
    }
}

// True if this is a group of the whole evidence, with the counts of what's left.
spec fn Evidence.is_group_without(self, named: [Part], group: Group<Part>) -> Bool {
  group.parts.size > 0
    and group.all_failures == @failures_left(named)
    and @tally_of(group.parts[0]).runs() > 0
    and (every part in group.parts { @is_tally_without(named, part, group.tally) })
    and every part: Part {
      group.parts.has(part) == not @separates(part, group.parts[0])
    }
}

spec fn Evidence.is_tally_without(self, named: [Part], part: Part, counts: Tally) -> Bool {
  counts.failed == @failures_left_with(named, part) and counts.passed == @tally_of(part).passed
}
