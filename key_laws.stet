// The claims of the calls that take a key, each on a function that only makes the call.
// RELEASING.md says why they can't be on the calls themselves.

part of ochiai

internal fn Evidence.proved_ranking_by<Part: Key + Copy + Owned, K: Ordered>(
  self,
  key: pure fn(Part) -> K,
) -> List<Group<Part>>? fails AmbiguousOrder<Part> {
  claim never panics
  claim succeeds == @has_no_ties((a, b) => key(a) < key(b))
  claim if succeeds { (result is none) == (@total.failed == 0) }
  claim if succeeds and result is some(groups) { @is_ranking(groups, (a, b) => key(a) < key(b)) }

  proof @parts_follow_the_key(key)
  ranking = @ranking_by(key)
  proof if @parts_in_order_by(key) returns parts and ranking is some(groups) {
    @ranks_by_any_order_of(parts, groups, (a, b) => key(a) < key(b))
  }

  ranking
}

internal fn Evidence.proved_ranking_without_by<Part: Key + Copy + Owned, K: Ordered>(
  self,
  named: [Part],
  key: pure fn(Part) -> K,
) -> List<Group<Part>>? fails FailuresNotKept | AmbiguousOrder<Part> {
  claim never panics
  claim if @failures_not_kept() > 0 {
    fails FailuresNotKept(refusal) and refusal.count == @failures_not_kept()
  } else {
    succeeds == @has_no_ties((a, b) => key(a) < key(b))
  }

  claim if succeeds { (result is none) == (@failures_left(named) == 0) }
  claim if succeeds and result is some(groups) {
    @is_ranking_without(named, groups, (a, b) => key(a) < key(b))
  }

  proof @parts_follow_the_key(key)
  ranking = @ranking_without_by(named, key)
  proof if @parts_in_order_by(key) returns parts and ranking is some(groups) {
    @ranks_by_any_order_of(parts, groups, (a, b) => key(a) < key(b))
  }

  ranking
}

internal fn Evidence.proved_leads_by<Part: Key + Copy + Owned, K: Ordered>(
  self,
  key: pure fn(Part) -> K,
) -> Leads<Part> fails FailuresNotKept | AmbiguousOrder<Part> {
  claim never panics
  claim if @failures_not_kept() > 0 {
    fails FailuresNotKept(refusal) and refusal.count == @failures_not_kept()
  } else {
    succeeds == @has_no_ties((a, b) => key(a) < key(b))
  }

  claim if succeeds {
    @are_leads(result, (a, b) => key(a) < key(b)) and result.counts_each_of(@total.failed)
  }

  proof @parts_follow_the_key(key)
  answer = @leads_by(key)
  proof if @parts_in_order_by(key) returns parts {
    @leads_by_any_order_of(parts, answer, (a, b) => key(a) < key(b))
  }

  answer
}
