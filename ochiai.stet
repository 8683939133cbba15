// Ranks program parts, flags or inputs by their association with failing runs.
//
// A claim or a `must` line in the wrong place can stop a user's release. See RELEASING.md.

pub module

part key_laws, leads, leads_rules, ochiai_rules, ranking, ranking_rules, renaming, renaming_rules
part saved_form, saving, saving_rules, whats_left, whats_left_rules
part proofs/grouping
part proofs/keeping
part proofs/keys
part proofs/leads
part proofs/ranking
part proofs/renaming
part proofs/saving
part proofs/separating
part proofs/uniqueness
part proofs/whats_left

import ./explaining
import ./failures { Counts, Failures, has_no_repeats, has_same_parts, is_left }
import ./labels { Label, Relabeling, unseen }
import ./tally { is_sum }

// A number of runs, from 0 to the largest Int.
pub type Count = tally.Count

// How many runs `failed` and how many `passed`. `runs()` is their sum.
pub type Tally = tally.Tally

pub type Outcome = passed | failed

// The evidence would have had more than 2^63 - 1 runs.
pub data TooManyRuns {}

pub TooManyRuns is Shown {
  fn text(self) -> Text { "the evidence can't hold more than {tally.max_runs} runs" }
}

// All that's kept about one part. labels.stet says how the labels work.
type History { tally: Tally = Tally {}, label: Label = unseen }

// What some runs say about the parts that they involved. It doesn't keep the runs, so its size
// depends only on the number of different parts, unless it was asked to keep its failures.
pub type Evidence<Part: Key + Copy + Owned> {
  pub readonly total: Tally,  // All the runs, including any that involved no parts.
  pub readonly keeps_failures: Bool,
  histories: Map<Part, History>,
  next_label: Label,
  failures: Failures<Part>,
}
  claim @next_label > unseen
  claim every _, history in @histories {
    unseen < history.label < @next_label
      and history.tally.runs() > 0
      and history.tally.is_within(@total)
  }
  // Parts that share a label share their counts.
  claim every _, a in @histories {
    every _, b in @histories { a.label != b.label or a.tally == b.tally }
  }
  // Parts are never separated if their counts show that they were in the same runs.
  claim every _, a in @histories {
    every _, b in @histories { a.label == b.label or could_differ(a.tally, b.tally, @total) }
  }
  claim @keeps_failures or @failures.runs.is_empty()
  claim @failures.count <= @total.failed
  claim are_counted_in(@failures, @total, @histories)
  claim failures_respect_groups(@failures, @histories)

// Returns evidence with no runs. With `keeps_failures`, it also keeps each different failed run,
// which `ranking_without` and `leads` need.
pub fn Evidence.new(keeps_failures: Bool = false) -> Evidence<Part> {
  claim result.total == Tally {} and result.keeps_failures == keeps_failures
  claim every part: Part { result.tally_of(part) == Tally {} }
  claim every a: Part {
    every b: Part { not result.separates(a, b) }
  }

  Evidence {
    total: Tally {},
    keeps_failures,
    histories: Map(),
    next_label: unseen + 1,
    failures: Failures.new(),
  }
}

// Returns how many of the failed runs were recorded in, or merged through, evidence that doesn't
// keep failures.
pub fn Evidence.failures_not_kept(self) -> Count { @total.failed - @failures.count }

// Returns how many of the runs that involved this part failed, and how many passed.
pub fn Evidence.tally_of(self, part: Part) -> Tally { @history_of(part).tally }

// Returns true if some run involved one of these parts and not the other.
pub fn Evidence.separates(self, a: Part, b: Part) -> Bool {
  @history_of(a).label != @history_of(b).label
}

fn Evidence.history_of(self, part: Part) -> History { @histories.get(part) else History {} }

// Adds a run that involved these parts, or `times` such runs. The parts can be in any order, and
// one that's listed twice counts once. If it fails, nothing has changed.
pub fn Evidence.record(edit self, parts: [Part], outcome: Outcome, times: Count = 1)
    fails TooManyRuns {
  spec failures = if outcome == :failed { times } else { 0 }
  spec passes = if outcome == :passed { times } else { 0 }

  // It could only panic by running out of labels, and it uses at most one for each part.
  claim never panics except [Relabeling.first_unused]
  claim @next_label <= old @next_label + parts.size

  claim fails == (old @total.runs() + times >= 1 << 63)
  claim if fails { identical(self, old self) }
  claim if succeeds {
    is_sum(@total, old @total, Tally { failed: failures, passed: passes })
  }

  claim if succeeds {
    every part: Part {
      is_sum(
        @tally_of(part),
        (old self).tally_of(part),
        if parts.has(part) { Tally { failed: failures, passed: passes } } else { Tally {} },
      )
    }
  }

  claim if succeeds {
    every a: Part {
      every b: Part {
        @separates(a, b)
          == ((old self).separates(a, b) or (times > 0 and parts.has(a) != parts.has(b)))
      }
    }
  }

  claim @keeps_failures == old @keeps_failures
  claim if succeeds {
    @failures_not_kept()
      == (old self).failures_not_kept() + if @keeps_failures { 0 } else { failures }
  }

  claim if succeeds {
    @failures.is_after(old @failures, parts, if @keeps_failures { failures } else { 0 })
  }

  if times == 0 { return }  // No run took place, so no parts were separated.
  added = match outcome {
    :failed => Tally { failed: times }
    :passed => Tally { passed: times }
  }

  @total = @total.checked_add(added) else fail TooManyRuns {}

  // These runs all involved the same parts, so they give them all one label.
  in_these_runs = History { tally: added, label: unseen + 1 }
  var relabeling = Relabeling(@next_label)
  for at, part in parts {
    // Each part uses at most one new label.
    invariant relabeling.first == old @next_label and relabeling.count_given() <= at
    invariant every other: Part {
      if parts[..at].has(other) {
        is_extended(@histories.get(other), (old self).history_of(other), in_these_runs, relabeling)
      } else {
        @histories.get(other) == (old @histories).get(other)
      }
    }

    edit history = @histories.get_or_insert(part, History {})
    is_repeat = history.label >= relabeling.first
    if not is_repeat { history.extend(in_these_runs, edit relabeling) }
  }

  @next_label = relabeling.first_unused()
  proof splits_stay_possible(
    old self,
    @histories,
    @total,
    part => if parts.has(part) { added } else { Tally {} },
    added,
  )
  prove every part: Part {
    parts.has(part) == (label_in(@histories, part) >= old @next_label)
  }

  proof groups_stay_whole(@failures, old @histories, @histories)
  if @keeps_failures and outcome == :failed {
    prove is_union_of_groups(parts, @histories)
    @failures.add(parts, times, @histories)
    proof adding_keeps_groups_whole(@failures, old @failures, parts, @histories)
  }
}

// Adds all the runs of other evidence, as if each had been recorded here. Runs have no identity, so
// one that's in both counts twice. This evidence stays the kind that it was, so it takes the
// other's kept failures only if it keeps its own. If it fails, nothing has changed.
pub fn Evidence.merge(edit self, other: Evidence<Part>) fails TooManyRuns {
  claim never panics except [Relabeling.first_unused]
  claim @next_label <= old @next_label + other.histories.size

  claim fails == (old @total.runs() + other.total.runs() >= 1 << 63)
  claim if fails { identical(self, old self) }
  claim if succeeds { is_sum(@total, old @total, other.total) }
  claim if succeeds {
    every part: Part {
      is_sum(@tally_of(part), (old self).tally_of(part), other.tally_of(part))
    }
  }

  claim if succeeds {
    every a: Part {
      every b: Part {
        @separates(a, b) == ((old self).separates(a, b) or other.separates(a, b))
      }
    }
  }

  claim @keeps_failures == old @keeps_failures
  claim if succeeds {
    @failures_not_kept()
      == (old self).failures_not_kept()
        + if @keeps_failures { other.failures_not_kept() } else { other.total.failed }
  }

  claim if succeeds and @keeps_failures { @failures.is_sum_of(old @failures, other.failures) }

  @total = @total.checked_add(other.total) else fail TooManyRuns {}

  var relabeling = Relabeling(@next_label)
  for part, added in other.histories {
    invariant relabeling.first == old @next_label
    invariant relabeling.count_given() <= other.histories.size - _rest.size()
    invariant every each: Part {
      if other.histories.has(each) and not _rest.has(each) {
        is_extended(
          @histories.get(each),
          (old self).history_of(each),
          other.history_of(each),
          relabeling,
        )
      } else {
        @histories.get(each) == (old @histories).get(each)
      }
    }

    edit history = @histories.get_or_insert(part, History {})
    history.extend(added, edit relabeling)
  }

  @next_label = relabeling.first_unused()
  proof other.separated_parts_could_differ()
  proof splits_stay_possible(
    old self,
    @histories,
    @total,
    part => other.tally_of(part),
    other.total,
  )
  proof groups_stay_whole(@failures, old @histories, @histories)
  if @keeps_failures {
    proof groups_stay_whole(other.failures, other.histories, @histories)
    @failures.add_all(other.failures, @histories)
    proof merging_keeps_groups_whole(@failures, old @failures, other.failures, @histories)
  }
}

// Adds what some further runs say about the same part.
fn History.extend(edit self, added: History, edit relabeling: Relabeling) {
  @tally = @tally.checked_add(added.tally) else panic("a part has no more runs than the total")
  @label = relabeling.label_for(@label, added.label)
}
