// Turns evidence into a list of groups, with the most suspicious first.

part of ochiai

// Some parts that were in exactly the same runs, and so share a score.
pub data Group<Part> {
  parts: List<Part>,    // In the user's order. A ranking has no empty group.
  tally: Tally,         // The runs that involved these parts, apart from any that were set aside.
  all_failures: Count,  // The failed runs in the whole evidence, apart from any set aside.
} where tally.failed <= all_failures

// Returns the Ochiai score, from 0 to 1, for display. Scores that are very close may round to the
// same float, so use `outscores` to tell whether two groups really tie.
pub fn Group.score(self) -> F64 { @tally.score(@all_failures) }

// Returns true if this group has a strictly higher score than another, even from another ranking.
pub fn Group.outscores(self, other: Group<Part>) -> Bool {
  claim result == tally.has_higher_score(@tally, @all_failures, other.tally, other.all_failures)

  tally.is_score_higher(@tally, @all_failures, other.tally, other.all_failures)
}

// Returns every part that has been in a run, in groups, from the highest score to the lowest. Each
// group lists its parts in ascending order, and groups that tie are in order of their first parts.
//
// Returns none if no run has failed, since every score would then be 0 / 0.
pub fn Evidence.ranking<Part: Key + Copy + Owned + Ordered>(self) -> List<Group<Part>>? {
  claim never panics
  claim (result is none) == (@total.failed == 0)
  claim if result is some(groups) { @is_ranking(groups, (a, b) => a < b) }

  parts = @parts_in_order()
  ranking = @ranked(parts)
  proof if ranking is some(groups) { @ranks_by_any_order_of(parts, groups, (a, b) => a < b) }
  ranking
}

// The key that was given to `ranking_by` doesn't put either of these parts before the other.
pub data AmbiguousOrder<Part> { a: Part, b: Part }

pub AmbiguousOrder<Part> is Shown {
  fn text(self) -> Text { "the key doesn't put two different parts in order" }
}

// Like `ranking`, but orders the parts by a key. Use it for another order than `<`, or for parts
// that have no `<`, such as a variant's cases.
//
// It fails if two parts have equal keys, or if a NaN keeps them from being compared, since their
// order would then depend on which arrived first. It checks that even while nothing has failed, so
// that a bad key is found before the ranking is needed.
pub fn Evidence.ranking_by<Part: Key + Copy + Owned, K: Ordered>(
  self,
  key: pure fn(Part) -> K,
) -> List<Group<Part>>? fails AmbiguousOrder<Part> {
  // Its claims are on `proved_ranking_by` in key_laws.stet. RELEASING.md says why.
  parts = @parts_in_order_by(key)
  proof @any_order_lists_the_parts(parts)
  @ranked(parts)
}

// Returns every part that has been in a run, in ascending order.
fn Evidence.parts_in_order<Part: Key + Copy + Owned + Ordered>(self) -> List<Part> {
  claim @is_listed_by(result) and result.strictly_sorted((a, b) => a < b)

  var parts = @histories.keys()
  parts.sort()
  parts
}

// This and `parts_sorted_by` mustn't have claims (RELEASING.md). See proofs/keys.stet.
fn Evidence.parts_in_order_by<Part: Key + Copy + Owned, K: Ordered>(
  self,
  key: pure fn(Part) -> K,
) -> List<Part> fails AmbiguousOrder<Part> {
  parts = @parts_sorted_by(key)
  for at in 1..parts.size {
    if not (key(parts[at - 1]) < key(parts[at])) {
      fail AmbiguousOrder { a: parts[at - 1], b: parts[at] }
    }
  }

  parts
}

fn Evidence.parts_sorted_by<Part: Key + Copy + Owned, K: Ordered>(
  self,
  key: pure fn(Part) -> K,
) -> List<Part> {
  var parts = @histories.keys()

  // `sort_by` makes a costly key only once, but it puts any key that holds a NaN last, even where
  // `<` doesn't. The second sort corrects that, and is quick if nothing is out of place.
  parts.sort_by(key)
  parts.sort_with((a, b) => key(a) < key(b))
  parts
}

// Ranks these parts, which are in the user's order.
fn Evidence.ranked(self, parts: [Part]) -> List<Group<Part>>? {
  proved require @is_listed_by(parts)
  claim (result is none) == (@total.failed == 0)
  claim if result is some(groups) { @is_ranking(groups, (a, b) => is_earlier(parts, a, b)) }

  if @total.failed == 0 { return none }
  @sorted_by_score(@grouped(parts), parts)
}

// Ranks the groups by the counts that they have, which may be those of what's left. `parts` is only
// here for the claims, to say what the user's order is.
fn Evidence.sorted_by_score(
  self,
  take groups: List<Group<Part>>,
  parts: [Part],
) -> List<Group<Part>> {
  proved require @is_grouping(groups, (a, b) => is_earlier(parts, a, b))
  proved require start_in_order(groups, (a, b) => is_earlier(parts, a, b))
  claim never panics
  claim @is_sorted_by_score(result, (a, b) => is_earlier(parts, a, b))
    and is_permutation(result, old groups)

  proof groups_can_be_sorted(groups)
  groups.sort_with((a, b) => a.tally.outscores(b.tally))  // It's stable, which settles the ties.
  proof @sorting_ranks(old groups, groups, (a, b) => is_earlier(parts, a, b))
  groups
}

// Returns the groups in order of their first parts, each with its parts in the given order.
fn Evidence.grouped(self, parts: [Part]) -> List<Group<Part>> {
  proved require @is_listed_by(parts)
  claim @is_grouping(result, (a, b) => is_earlier(parts, a, b))
  claim start_in_order(result, (a, b) => is_earlier(parts, a, b))
  claim every group in result { @has_counts(group) }

  prove every at, part in parts { position(parts, part) == at }
  var groups = List<Group<Part>>(), index_of = Map<Label, Size>()
  for at, part in parts {
    invariant every _, index in index_of { index < groups.size }
    invariant every group in groups { group.parts.size > 0 and group.all_failures == @total.failed }
    invariant every group in groups {
      group.parts.strictly_sorted((a, b) => is_earlier(parts, a, b))
    }

    invariant every index, group in groups {
      every member in group.parts {
        position(parts, member) < at
          and @tally_of(member) == group.tally
          and index_of.get(@history_of(member).label) == index
      }
    }

    invariant every label, index in index_of { @history_of(groups[index].parts[0]).label == label }
    invariant every done in parts[..at] {
      index_of.get(@history_of(done).label) is some(index) and groups[index].parts.has(done)
    }

    invariant start_in_order(groups, (a, b) => is_earlier(parts, a, b))

    history = @history_of(part)
    if index_of.get(history.label) is some(index) {
      groups[index].parts.push(part)
    } else {
      index_of[history.label] = groups.size
      groups.push(Group { parts: [part], tally: history.tally, all_failures: @total.failed })
    }
  }

  groups
}
