// Ranks what's left once the failures of some parts have been set aside.

part of ochiai

// The answer needs every failed run, and this many of them weren't kept.
pub data FailuresNotKept { count: Count }

pub FailuresNotKept is Shown {
  fn text(self) -> Text {
    "the evidence didn't keep {@count.with_noun("failed run", "failed runs")}"
  }
}

fn Evidence.check_failures_kept(self) fails FailuresNotKept {
  count = @failures_not_kept()
  if count > 0 { fail FailuresNotKept { count } }
}

// Like `ranking`, but sets aside every failed run that involved any of the `named` parts. The
// counts and scores are those of the runs left. The groups are still those of the whole evidence,
// and all of them are listed.
//
// Returns none if no failure is left. It fails if some failed run wasn't kept.
pub fn Evidence.ranking_without<Part: Key + Copy + Owned + Ordered>(
  self,
  named: [Part],
) -> List<Group<Part>>? fails FailuresNotKept {
  @check_failures_kept()
  @ranked_without(named, @parts_in_order())
}

// Like `ranking_without`, but orders the parts by a key, and refuses the keys that `ranking_by`
// does.
pub fn Evidence.ranking_without_by<Part: Key + Copy + Owned, K: Ordered>(
  self,
  named: [Part],
  key: pure fn(Part) -> K,
) -> List<Group<Part>>? fails FailuresNotKept | AmbiguousOrder<Part> {
  @check_failures_kept()
  @ranked_without(named, @parts_in_order_by(key))
}

// `parts` is all the parts, in the user's order.
fn Evidence.ranked_without(self, named: [Part], parts: [Part]) -> List<Group<Part>>? {
  proved require @is_listed_by(parts), @failures.count == @total.failed
  claim never panics

  left = @failures.counts_without(named)
  if left.all == 0 { return none }
  var groups = @grouped(parts).map(group => group.with_failures(left.of(group.parts[0]), left.all))
  groups.sort_with((a, b) => a.tally.outscores(b.tally))  // It's stable, which settles the ties.
  groups
}

// Returns this group with the counts that it has once some failures have been set aside.
fn Group.with_failures<Part: Copy>(self, failed: Count, all_failures: Count) -> Group<Part> {
  proved require failed <= @tally.failed, failed <= all_failures

  Group { parts: @parts, tally: Tally { failed, passed: @tally.passed }, all_failures }
}
