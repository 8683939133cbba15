// What a correct ranking of what's left is, for the claims in whats_left.stet.

part of ochiai

// How many kept failures involved none of the named parts.
pub spec fn Evidence.failures_left(self, named: [Part]) -> Int { @failures.left(named) }

// How many of those involved this part.
pub spec fn Evidence.failures_left_with(self, named: [Part], part: Part) -> Int {
  @failures.left_with(named, part)
}

// True if these groups are the ranking of what's left after the named parts.
pub spec fn Evidence.is_ranking_without(
  self,
  named: [Part],
  groups: [Group<Part>],
  before: fn(Part, Part) -> Bool,
) -> Bool {
  @is_sorted_by_score(groups, before)
    and every group in groups { @has_counts_without(named, group) }
}

// True if this group's counts are those of the runs that are left.
spec fn Evidence.has_counts_without(self, named: [Part], group: Group<Part>) -> Bool {
  group.all_failures == @failures_left(named)
    and every part in group.parts { @is_tally_without(named, part, group.tally) }
}

spec fn Evidence.is_tally_without(self, named: [Part], part: Part, counts: Tally) -> Bool {
  counts.failed == @failures_left_with(named, part) and counts.passed == @tally_of(part).passed
}
