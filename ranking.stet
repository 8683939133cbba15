// Turns evidence into a list of groups, with the most suspicious first.

part of ochiai

// Some parts that were in exactly the same runs, and so share a score.
pub data Group<Part> {
  parts: List<Part>,    // In the user's order. A ranking has no empty group.
  tally: Tally,         // The runs that involved these parts.
  all_failures: Count,  // The failed runs in the whole evidence.
} where tally.failed <= all_failures

// Returns the Ochiai score, from 0 to 1, for display. Scores that are very close may round to the
// same float, so use `outscores` to tell whether two groups really tie.
pub fn Group.score(self) -> F64 { @tally.score(@all_failures) }

// Returns true if this group has a strictly higher score than another in the same ranking.
pub fn Group.outscores(self, other: Group<Part>) -> Bool { @tally.outscores(other.tally) }

// Returns every part that has been in a run, in groups, from the highest score to the lowest. Each
// group lists its parts in ascending order, and groups that tie are in order of their first parts.
//
// Returns none if no run has failed, since every score would then be 0 / 0.
pub fn Evidence.ranking<Part: Key + Copy + Owned + Ordered>(self) -> List<Group<Part>>? {
  if @total.failed == 0 { return none }
  var parts = @histories.keys()
  parts.sort()
  @ranked(parts)
}

// Ranks these parts, which are in the user's order.
fn Evidence.ranked(self, parts: [Part]) -> List<Group<Part>> {
  var groups = @grouped(parts)
  groups.sort_with((a, b) => a.outscores(b))  // The sort is stable, which settles the ties.
  groups
}

// Returns the groups in order of their first parts, each with its parts in the given order.
fn Evidence.grouped(self, parts: [Part]) -> List<Group<Part>> {
  parts.group_by(part => @history_of(part).label).map((_, members) => Group {
    parts: members,
    tally: @tally_of(members[0]),
    all_failures: @total.failed,
  })
}
