// Ranks what's left once the failures of some parts have been set aside.

part of ochiai

// The answer needs every failed run, and this many of them weren't kept.
pub data FailuresNotKept { count: Count }

pub FailuresNotKept is Shown {
  fn text(self) -> Text {
    "the evidence didn't keep {@count.with_noun("failed run", "failed runs")}"
  }
}

fn Evidence.check_failures_kept(self) fails FailuresNotKept {
  count = @failures_not_kept()
  if count > 0 { fail FailuresNotKept { count } }
}

// Like `ranking`, but sets aside every failed run that involved any of the `named` parts. The
// counts and scores are those of the runs left. The groups are still those of the whole evidence,
// and all of them are listed.
//
// Returns none if no failure is left. It fails if some failed run wasn't kept.
pub fn Evidence.ranking_without<Part: Key + Copy + Owned + Ordered>(
  self,
  named: [Part],
) -> List<Group<Part>>? fails FailuresNotKept {
  claim never panics
  claim if @failures_not_kept() > 0 {
    fails FailuresNotKept(refusal) and refusal.count == @failures_not_kept()
  } else {
    succeeds
  }

  claim if succeeds { (result is none) == (@failures_left(named) == 0) }
  claim if succeeds and result is some(groups) {
    @is_ranking_without(named, groups, (a, b) => a < b)
  }

  @check_failures_kept()
  parts = @parts_in_order()
  ranking = @ranked_without(named, parts)
  proof if ranking is some(groups) { @ranks_by_any_order_of(parts, groups, (a, b) => a < b) }
  ranking
}

// Like `ranking_without`, but orders the parts by a key, and refuses the keys that `ranking_by`
// does.
pub fn Evidence.ranking_without_by<Part: Key + Copy + Owned, K: Ordered>(
  self,
  named: [Part],
  key: pure fn(Part) -> K,
) -> List<Group<Part>>? fails FailuresNotKept | AmbiguousOrder<Part> {
  // Its claims are on `proved_ranking_without_by` in key_laws.stet. RELEASING.md says why.
  @check_failures_kept()
  parts = @parts_in_order_by(key)
  proof @any_order_lists_the_parts(parts)
  @ranked_without(named, parts)
}

// `parts` is all the parts, in the user's order.
fn Evidence.ranked_without(self, named: [Part], parts: [Part]) -> List<Group<Part>>? {
  proved require @is_listed_by(parts), @failures.count == @total.failed
  claim never panics
  claim (result is none) == (@failures_left(named) == 0)
  claim if result is some(groups) {
    @is_ranking_without(named, groups, (a, b) => is_earlier(parts, a, b))
  }

  left = @failures.counts_without(named)
  if left.all == 0 { return none }
  whole = @grouped(parts)
  groups = whole.map(group => group.recounted(left))
  proof @recounting_keeps_groups(named, whole, groups, (a, b) => is_earlier(parts, a, b))
  @sorted_by_score(groups, parts)
}

// Returns this group with the counts that it has once some failures have been set aside.
fn Group.recounted<Part: Key + Copy>(self, left: Counts<Part>) -> Group<Part> {
  proved require @parts.size > 0, left.of(@parts[0]) <= min(@tally.failed, left.all)

  counts = Tally { failed: left.of(@parts[0]), passed: @tally.passed }
  Group { parts: @parts, tally: counts, all_failures: left.all }
}
