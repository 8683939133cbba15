// Lemmas for the claims in whats_left.stet.

part of ochiai

// A failure has all of a group or none of it, so all of a group has the same failures left.
proof fn Evidence.groups_share_what_is_left(self, named: [Part], a: Part, b: Part) {
  claim if not @separates(a, b) {
    @failures_left_with(named, a) == @failures_left_with(named, b)
  }

  if not @separates(a, b) {
    prove every run in @failures.runs.entry_list() { run.key.has(a) == run.key.has(b) }
  }
}

// A whole group is one of what's left, once it has the counts of its first part.
proof fn Evidence.recounting_keeps_group(
  self,
  named: [Part],
  whole: Group<Part>,
  group: Group<Part>,
) {
  require @is_group(whole), group.parts == whole.parts, group.all_failures == @failures_left(named)
  require @is_tally_without(named, whole.parts[0], group.tally)
  claim @is_group_without(named, group)

  prove every part in group.parts { @is_tally_without(named, part, group.tally) } by {
    @groups_share_what_is_left(named, part, whole.parts[0])
  }
}

proof fn Evidence.sorting_ranks_without(
  self,
  named: [Part],
  whole: [Group<Part>],
  unsorted: [Group<Part>],
  groups: [Group<Part>],
  before: fn(Part, Part) -> Bool,
) {
  require @is_grouping(whole, before), unsorted.size == whole.size
  require start_in_order(whole, before)

  require every at, group in unsorted {
    group.parts == whole[at].parts and @is_group_without(named, group)
  }

  require groups.sorted((a, b) => a.tally.outscores(b.tally))
  require keeps_ties(groups, unsorted, (a, b) => a.tally.outscores(b.tally))
  claim @is_ranking_without(named, groups, before)

  prove every j in 0..groups.size {
    every i in 0..j { ranks_above(groups[i], groups[j], before) }
  } by {
    tied_items_kept_order(groups, unsorted, i, j, (a, b) => a.tally.outscores(b.tally))
  }
}

proof fn Evidence.ranks_without_by_any_order_of(
  self,
  named: [Part],
  parts: [Part],
  groups: [Group<Part>],
  before: fn(Part, Part) -> Bool,
) {
  require @is_listed_by(parts), parts.strictly_sorted(before)
  require @is_ranking_without(named, groups, (a, b) => is_earlier(parts, a, b))
  claim @is_ranking_without(named, groups, before)

  prove every a in parts {
    every b in parts {
      if is_earlier(parts, a, b) { before(a, b) and not before(b, a) }
    }
  }

  prove every group in groups {
    every part in group.parts { parts.has(part) }
  }

  prove every group in groups { group.parts.strictly_sorted(before) }
}
