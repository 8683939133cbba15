// What a correct ranking is, for the claims in ranking.stet. `before` is the user's order of parts.
//
// What's left is a ranking too, with other counts. So only `has_counts` says what a group's counts
// are, and whats_left_rules.stet puts its own rule in that one's place.

part of ochiai

// True if these groups are the ranking of this evidence.
pub spec fn Evidence.is_ranking(
  self,
  groups: [Group<Part>],
  before: fn(Part, Part) -> Bool,
) -> Bool {
  @is_sorted_by_score(groups, before) and every group in groups { @has_counts(group) }
}

// True if this group's counts are those of all the runs.
spec fn Evidence.has_counts(self, group: Group<Part>) -> Bool {
  group.all_failures == @total.failed
    and group.tally.runs() > 0
    and every part in group.parts { @tally_of(part) == group.tally }
}

// True if these are the evidence's groups, ranked by whatever counts they've been given.
spec fn Evidence.is_sorted_by_score(
  self,
  groups: [Group<Part>],
  before: fn(Part, Part) -> Bool,
) -> Bool {
  @is_grouping(groups, before) and every j in 0..groups.size {
    every i in 0..j { ranks_above(groups[i], groups[j], before) }
  }
}

// True if each is a whole group, and every part that has been in a run is in one of them.
spec fn Evidence.is_grouping(self, groups: [Group<Part>], before: fn(Part, Part) -> Bool) -> Bool {
  (every group in groups { @is_group(group) and group.parts.strictly_sorted(before) })
    and every part: Part {
      if @tally_of(part).runs() > 0 {
        any group in groups { group.parts.has(part) }
      }
    }
}

// True if this has a part that was in a run, and just the parts that no run separates from it.
spec fn Evidence.is_group(self, group: Group<Part>) -> Bool {
  group.parts.size > 0 and @tally_of(group.parts[0]).runs() > 0 and every part: Part {
    group.parts.has(part) == not @separates(part, group.parts[0])
  }
}

// True if a has the higher score, or they tie and a has the earlier first part.
spec fn ranks_above<Part>(a: Group<Part>, b: Group<Part>, before: fn(Part, Part) -> Bool) -> Bool {
  a.tally.outscores(b.tally) or (not b.tally.outscores(a.tally) and starts_before(a, b, before))
}

// True if the groups are in order of their first parts.
spec fn start_in_order<Part>(groups: [Group<Part>], before: fn(Part, Part) -> Bool) -> Bool {
  every j in 0..groups.size {
    every i in 0..j { starts_before(groups[i], groups[j], before) }
  }
}

spec fn starts_before<Part>(
  a: Group<Part>,
  b: Group<Part>,
  before: fn(Part, Part) -> Bool,
) -> Bool {
  a.parts.size > 0 and b.parts.size > 0 and before(a.parts[0], b.parts[0])
}

// True if no two parts each come before the other.
spec fn is_asymmetric<Part>(before: fn(Part, Part) -> Bool) -> Bool {
  every a: Part {
    every b: Part { not (before(a, b) and before(b, a)) }
  }
}

// True if one of any two different parts that have been in a run comes before the other.
pub spec fn Evidence.has_no_ties(self, before: fn(Part, Part) -> Bool) -> Bool {
  every a, _ in @histories {
    every b, _ in @histories { a == b or before(a, b) or before(b, a) }
  }
}

// True if this lists each part that has been in a run, once, and no others.
spec fn Evidence.is_listed_by(self, parts: [Part]) -> Bool {
  (every part: Part { parts.has(part) == @histories.has(part) }) and every j in 0..parts.size {
    every i in 0..j { parts[i] != parts[j] }
  }
}

// A list of parts puts them in the order of their positions.
spec fn position<Part: Key>(parts: [Part], part: Part) -> Int { parts.find(part) else parts.size }

spec fn is_earlier<Part: Key>(parts: [Part], a: Part, b: Part) -> Bool {
  position(parts, a) < position(parts, b)
}
