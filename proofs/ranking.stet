// Lemmas for the claims in ranking.stet.

part of ochiai

proof fn groups_can_be_sorted<Part>(groups: [Group<Part>]) {
  claim is_strict_weak_order(groups, (a, b) => a.tally.outscores(b.tally))

  prove every a in groups {
    every b in groups {
      every c in groups {
        not a.tally.outscores(c.tally) or a.tally.outscores(b.tally) or b.tally.outscores(c.tally)
      }
    }
  } by {
    tally.scores_are_ordered(a.tally, b.tally, c.tally)
  }
}

// A stable sort by score ranks groups that were in order of their first parts.
proof fn Evidence.sorting_ranks(
  self,
  unsorted: [Group<Part>],
  groups: [Group<Part>],
  before: fn(Part, Part) -> Bool,
) {
  require @is_grouping(unsorted, before)
  require start_in_order(unsorted, before)

  require groups.sorted((a, b) => a.tally.outscores(b.tally))
  require keeps_ties(groups, unsorted, (a, b) => a.tally.outscores(b.tally))
  claim @is_sorted_by_score(groups, before)

  // The prover can find this itself, but it's the reason that ties come out in the user's order.
  prove every j in 0..groups.size {
    every i in 0..j { ranks_above(groups[i], groups[j], before) }
  } by {
    // Groups that tie are still in order of their first parts.
    tied_items_kept_order(groups, unsorted, i, j, (a, b) => a.tally.outscores(b.tally))
  }
}

// A ranking by the parts' positions in a list is also one by any order that the list is sorted in.
proof fn Evidence.ranks_by_any_order_of(
  self,
  parts: [Part],
  groups: [Group<Part>],
  before: fn(Part, Part) -> Bool,
) {
  require @is_listed_by(parts), parts.strictly_sorted(before)
  require @is_sorted_by_score(groups, (a, b) => is_earlier(parts, a, b))
  claim @is_sorted_by_score(groups, before)

  prove every a in parts {
    every b in parts {
      if is_earlier(parts, a, b) { before(a, b) and not before(b, a) }
    }
  }

  prove every group in groups {
    every part in group.parts { parts.has(part) }
  }

  prove every group in groups { group.parts.strictly_sorted(before) }
}

proof fn Evidence.any_order_lists_the_parts(self, parts: [Part]) {
  require is_permutation(parts, @histories.keys())
  claim @is_listed_by(parts)
}
