// The package's laws, stated about the runs themselves, which the package doesn't keep. This file
// is only here for its proofs, and users can't import it.

// This covers the whole package, through the imports below. It has to stay here (RELEASING.md).
must only panic explicitly

part proved_uses
part proofs/renaming_runs

import bytes { Bytes }
import json { Json }
import ./failures { is_left }
import ./ochiai {
  Evidence, FailuresNotKept, Group, Leads, NameClash, Outcome, SavedEvidence, TooManyRuns,
}
import ./tally

pub data Run { parts: List<Int>, outcome: Outcome }

// True if the evidence says just what these runs do.
pub spec fn describes(evidence: Evidence<Int>, runs: [Run]) -> Bool {
  evidence.total.failed == runs.count(run => run.outcome == :failed)
    and evidence.total.passed == runs.count(run => run.outcome == :passed)
    and (every part: Int {
      evidence.tally_of(part).failed
          == runs.count(run => run.outcome == :failed and run.parts.has(part))
        and evidence.tally_of(part).passed
          == runs.count(run => run.outcome == :passed and run.parts.has(part))
    })
    and every a: Int {
      every b: Int {
        evidence.separates(a, b) == runs.any(run => run.parts.has(a) != run.parts.has(b))
      }
    }
}

// Recording runs one at a time gives evidence that describes them.
pub fn evidence_of(runs: [Run]) -> Evidence<Int> fails TooManyRuns {
  claim succeeds and describes(result, runs)

  var evidence = Evidence<Int>.new()
  for at, run in runs {
    invariant describes(evidence, runs[..at]) and evidence.total.runs() == at

    evidence.record(run.parts, run.outcome)
  }

  evidence
}

// Recording with `times` is the same as recording that many runs, including none. It works on any
// evidence that describes its runs, such as some that was merged or loaded.
pub fn record_repeats(edit evidence: Evidence<Int>, runs: [Run], run: Run, repeats: [Run])
    fails TooManyRuns {
  proved require describes(evidence, runs), every repeat in repeats { repeat == run }
  claim succeeds and describes(evidence, runs + repeats)

  evidence.record(run.parts, run.outcome, times: repeats.size)
}

// Merged evidence describes the runs of both sides, however each side was put together.
pub fn merge_batches(
  edit ours: Evidence<Int>,
  theirs: Evidence<Int>,
  our_runs: [Run],
  their_runs: [Run],
) fails TooManyRuns {
  proved require describes(ours, our_runs), describes(theirs, their_runs)
  claim succeeds and describes(ours, our_runs + their_runs)

  ours.merge(theirs)
}

// Evidence that's saved always loads, with the same counts, groups, kind and kept failures.
//
// `json.encode` and `json.decode` call `stand_in` and `from_stand_in` themselves. These laws spell
// those calls out, since the formats' own laws don't cover a stand-in that drops something, as ours
// drops the labels.
fn via_json<Part: Key + Copy + Owned + Json>(evidence: Evidence<Part>) -> Evidence<Part>? {
  claim result is some(loaded) and loaded.agrees_with(evidence)
  claim result is some(loaded)
    and loaded.keeps_failures == evidence.keeps_failures
    and loaded.keeps_the_same_as(evidence)

  saved = json.encode(evidence.stand_in())
  loaded = try Evidence.from_stand_in(try json.try_decode<SavedEvidence<Part>>(saved))
  proof loaded.saved_alike_agree(evidence, evidence.stand_in())
  loaded
}

fn via_bytes<Part: Key + Copy + Owned + Bytes<bytes.Anywhere>>(
  evidence: Evidence<Part>,
) -> Evidence<Part>? {
  claim result is some(loaded) and loaded.agrees_with(evidence)
  claim result is some(loaded)
    and loaded.keeps_failures == evidence.keeps_failures
    and loaded.keeps_the_same_as(evidence)

  saved = bytes.encode(evidence.stand_in())
  loaded = try Evidence.from_stand_in(try bytes.try_decode<SavedEvidence<Part>>(saved))
  proof loaded.saved_alike_agree(evidence, evidence.stand_in())
  loaded
}

// So a batch that crosses processes still describes its runs, and the other laws here cover it.
pub fn send_batch(batch: Evidence<Int>, runs: [Run], as_json: Bool) -> Evidence<Int>? {
  proved require describes(batch, runs)
  claim result is some(received) and describes(received, runs)

  if as_json { via_json(batch) } else { via_bytes(batch) }
}

// Evidence of the same runs, in any order, gives the same ranking.
pub proof fn order_is_ignored(a: Evidence<Int>, b: Evidence<Int>, runs: [Run], shuffled: [Run]) {
  require describes(a, runs), describes(b, shuffled), is_permutation(runs, shuffled)
  claim a.ranking() == b.ranking()

  prove a.agrees_with(b)

  if a.ranking() is some(ours) and b.ranking() is some(theirs) {
    a.rankings_agree(b, ours, theirs, (x, y) => x < y)
  }
}

// Under any key, evidence of the same runs is refused alike, or else gives the same ranking.
fn order_is_ignored_by<K: Ordered>(
  key: pure fn(Int) -> K,
  a: Evidence<Int>,
  b: Evidence<Int>,
  runs: [Run],
  shuffled: [Run],
) -> Bool {
  proved require describes(a, runs), describes(b, shuffled), is_permutation(runs, shuffled)
  claim result

  prove a.agrees_with(b)
  proof a.ties_agree(b, (x, y) => key(x) < key(y))

  ours = a.proved_ranking_by(key) catch _ {
    _ = b.proved_ranking_by(key) catch _ { return true }
    return false
  }

  theirs = b.proved_ranking_by(key) catch _ { return false }

  proof if ours is some(our_groups) and theirs is some(their_groups) {
    a.rankings_agree(b, our_groups, their_groups, (x, y) => key(x) < key(y))
  }

  ours == theirs
}

// Proves that for every key that gives an Int, or an Int and a float, which may be a NaN. Evidence
// has only so many parts, so any key does the same as some Map.
pub fn order_is_ignored_by_any_key(
  a: Evidence<Int>,
  b: Evidence<Int>,
  runs: [Run],
  shuffled: [Run],
  places: Map<Int, Int>,
  readings: Map<Int, (Int, F64)>,
) -> Bool {
  proved require describes(a, runs), describes(b, shuffled), is_permutation(runs, shuffled)
  claim result

  order_is_ignored_by(part => places.get(part) else 0, a, b, runs, shuffled)
    and order_is_ignored_by(part => readings.get(part) else (0, 0.0), a, b, runs, shuffled)
}

// No part is blamed twice, or left out, or blamed without having been in a run.
pub proof fn each_part_is_ranked_once(evidence: Evidence<Int>, runs: [Run], part: Int) {
  require describes(evidence, runs)
  claim if evidence.ranking() is some(groups) {
    groups.any(group => group.parts.has(part)) == runs.any(run => run.parts.has(part))
  }

  claim if evidence.ranking() is some(groups) {
    every j in 0..groups.size {
      every i in 0..j {
        not (groups[i].parts.has(part) and groups[j].parts.has(part))
      }
    }
  }

  if runs.first_where(run => run.parts.has(part)) is some(run) {
    prove evidence.tally_of(part).runs() > 0
  }

  if evidence.ranking() is some(groups) {
    evidence.groups_are_disjoint(groups, part, (a, b) => a < b)
  }
}

// A part that was in no failure is never put above one that was.
pub proof fn the_innocent_come_last(evidence: Evidence<Int>) {
  claim if evidence.ranking() is some(groups) {
    every j in 0..groups.size {
      every i in 0..j { groups[i].tally.failed > 0 or groups[j].tally.failed == 0 }
    }
  }
}

// A group is only put above one that was in a failure if it has more failures, fewer passes or just
// the same counts. This doesn't depend on how the formula is written down.
pub proof fn worse_counts_come_first(evidence: Evidence<Int>, i: Int, j: Int) {
  claim if evidence.ranking() is some(groups) and 0 <= i < j < groups.size {
    (above, below) = (groups[i].tally, groups[j].tally)
    below.failed == 0
      or above.failed > below.failed
      or above.passed < below.passed
      or above == below
  }

  if evidence.ranking() is some(groups) and 0 <= i < j < groups.size {
    tally.worse_counts_outscore(groups[j].tally, groups[i].tally)
  }
}

// True if this is a failure that involved none of the named parts.
spec fn Run.is_failure_left(self, named: [Int]) -> Bool {
  @outcome == :failed and is_left(@parts, named)
}

// True if the evidence has kept just the failures among these runs.
pub spec fn keeps(evidence: Evidence<Int>, runs: [Run]) -> Bool {
  evidence.failures_not_kept() == 0
    and (every named: List<Int> {
      evidence.failures_left(named) == runs.count(run => run.is_failure_left(named))
    })
    and every named: List<Int> {
      every part: Int {
        evidence.failures_left_with(named, part)
          == runs.count(run => run.is_failure_left(named) and run.parts.has(part))
      }
    }
}

pub fn start_keeping() -> Evidence<Int> {
  claim result.keeps_failures and describes(result, []) and keeps(result, [])

  Evidence.new(keeps_failures: true)
}

pub fn record_and_keep(edit evidence: Evidence<Int>, runs: [Run], run: Run, repeats: [Run])
    fails TooManyRuns {
  proved require evidence.keeps_failures,
    keeps(evidence, runs),
    every repeat in repeats { repeat == run }
  claim if succeeds { keeps(evidence, runs + repeats) }

  evidence.record(run.parts, run.outcome, times: repeats.size)
}

pub fn merge_and_keep(
  edit ours: Evidence<Int>,
  theirs: Evidence<Int>,
  our_runs: [Run],
  their_runs: [Run],
) fails TooManyRuns {
  proved require ours.keeps_failures, keeps(ours, our_runs), keeps(theirs, their_runs)
  claim if succeeds { keeps(ours, our_runs + their_runs) }

  ours.merge(theirs)
}

// Evidence of either kind has kept all its failures if it has none.
pub proof fn passes_need_no_keeping(evidence: Evidence<Int>, runs: [Run]) {
  require describes(evidence, runs), evidence.total.failed == 0
  claim keeps(evidence, runs)
}

pub fn send_and_keep(batch: Evidence<Int>, runs: [Run], as_json: Bool) -> Evidence<Int>? {
  proved require keeps(batch, runs)
  claim result is some(received) and keeps(received, runs)

  if as_json { via_json(batch) } else { via_bytes(batch) }
}

// What's left has the counts of evidence that never had the runs that were set aside.
pub fn rank_what_is_left(
  evidence: Evidence<Int>,
  never_had: Evidence<Int>,
  runs: [Run],
  named: List<Int>,
) -> List<Group<Int>>? fails FailuresNotKept {
  proved require describes(evidence, runs), keeps(evidence, runs)
  proved require describes(
    never_had,
    runs.filter(run => run.outcome == :passed or run.is_failure_left(named)),
  )
  claim succeeds and (result is none) == (never_had.total.failed == 0)
  claim if succeeds and result is some(groups) {
    every group in groups {
      group.all_failures == never_had.total.failed
        and every part in group.parts { group.tally == never_had.tally_of(part) }
    }
  }

  prove never_had.total.failed == evidence.failures_left(named)
  prove every part: Int {
    never_had.tally_of(part).failed == evidence.failures_left_with(named, part)
  } by {
    setting_aside_counts(runs, named, part)
  }

  prove every part: Int {
    never_had.tally_of(part).passed == evidence.tally_of(part).passed
  }

  evidence.ranking_without(named)
}

proof fn setting_aside_counts(runs: [Run], named: [Int], part: Int) {
  claim runs
      .filter(run => run.outcome == :passed or run.is_failure_left(named))
      .count(run => run.outcome == :failed and run.parts.has(part))
    == runs.count(run => run.is_failure_left(named) and run.parts.has(part))
}

// True if both have all of the same runs, which may have come in any order.
pub spec fn keep_the_same_runs(
  a: Evidence<Int>,
  b: Evidence<Int>,
  runs: [Run],
  shuffled: [Run],
) -> Bool {
  describes(a, runs)
    and keeps(a, runs)
    and describes(b, shuffled)
    and keeps(b, shuffled)
    and is_permutation(runs, shuffled)
}

proof fn same_runs_agree(a: Evidence<Int>, b: Evidence<Int>, runs: [Run], shuffled: [Run]) {
  require keep_the_same_runs(a, b, runs, shuffled)
  claim a.agrees_with(b) and a.keeps_the_same_as(b) and a.failures_not_kept() == 0
}

// Evidence of the same runs leaves the same ranking, by `<` or by any key that gives an Int.
pub fn order_is_ignored_by_what_is_left(
  a: Evidence<Int>,
  b: Evidence<Int>,
  runs: [Run],
  shuffled: [Run],
  named: List<Int>,
  places: Map<Int, Int>,
) -> Bool {
  proved require keep_the_same_runs(a, b, runs, shuffled)
  claim result

  proof same_runs_agree(a, b, runs, shuffled)
  leave_the_same(a, b, named) and leave_the_same_by(part => places.get(part) else 0, a, b, named)
}

fn leave_the_same(a: Evidence<Int>, b: Evidence<Int>, named: List<Int>) -> Bool {
  proved require a.agrees_with(b), a.keeps_the_same_as(b), a.failures_not_kept() == 0
  claim result

  ours = a.ranking_without(named) catch _ { return false }
  theirs = b.ranking_without(named) catch _ { return false }
  proof if ours is some(our_groups) and theirs is some(their_groups) {
    a.rankings_without_agree(b, named, our_groups, their_groups, (x, y) => x < y)
  }

  ours == theirs
}

fn leave_the_same_by(
  key: pure fn(Int) -> Int,
  a: Evidence<Int>,
  b: Evidence<Int>,
  named: List<Int>,
) -> Bool {
  proved require a.agrees_with(b), a.keeps_the_same_as(b), a.failures_not_kept() == 0
  claim result

  proof a.ties_agree(b, (x, y) => key(x) < key(y))
  ours = a.proved_ranking_without_by(named, key) catch _ {
    _ = b.proved_ranking_without_by(named, key) catch _ { return true }
    return false
  }

  theirs = b.proved_ranking_without_by(named, key) catch _ { return false }
  proof if ours is some(our_groups) and theirs is some(their_groups) {
    a.rankings_without_agree(b, named, our_groups, their_groups, (x, y) => key(x) < key(y))
  }

  ours == theirs
}

// Evidence of the same runs gives the same leads, by `<` or by any key that gives an Int.
pub fn order_is_ignored_by_leads(
  a: Evidence<Int>,
  b: Evidence<Int>,
  runs: [Run],
  shuffled: [Run],
  places: Map<Int, Int>,
) -> Bool {
  proved require keep_the_same_runs(a, b, runs, shuffled)
  claim result

  proof same_runs_agree(a, b, runs, shuffled)
  lead_the_same(a, b) and lead_the_same_by(part => places.get(part) else 0, a, b)
}

fn lead_the_same(a: Evidence<Int>, b: Evidence<Int>) -> Bool {
  proved require a.agrees_with(b), a.keeps_the_same_as(b), a.failures_not_kept() == 0
  claim result

  ours = a.leads() catch _ { return false }
  theirs = b.leads() catch _ { return false }
  proof a.leads_agree(b, ours, theirs, (x, y) => x < y)
  ours == theirs
}

fn lead_the_same_by(key: pure fn(Int) -> Int, a: Evidence<Int>, b: Evidence<Int>) -> Bool {
  proved require a.agrees_with(b), a.keeps_the_same_as(b), a.failures_not_kept() == 0
  claim result

  proof a.ties_agree(b, (x, y) => key(x) < key(y))
  ours = a.proved_leads_by(key) catch _ {
    _ = b.proved_leads_by(key) catch _ { return true }
    return false
  }

  theirs = b.proved_leads_by(key) catch _ { return false }
  proof a.leads_agree(b, ours, theirs, (x, y) => key(x) < key(y))
  ours == theirs
}

// A failure is counted by the first lead that it involved, and is only unexplained if it had no
// parts.
pub fn each_failure_is_counted_once(evidence: Evidence<Int>, runs: [Run]) -> Leads<Int>
    fails FailuresNotKept {
  proved require describes(evidence, runs), keeps(evidence, runs)
  claim succeeds and result.counts_each_of(runs.count(run => run.outcome == :failed))
  claim succeeds
    and result.unexplained == runs.count(run => run.outcome == :failed and run.parts.is_empty())
  claim succeeds and every at, lead in result.leads {
    lead.explains() > 0
      and lead.explains() == runs.count(
        run => run.is_failure_left(ochiai.first_parts(result.leads)[..at])
          and run.parts.has(lead.groups[0].parts[0])
      )
  }

  answer = evidence.leads()
  spec named = ochiai.first_parts(answer.leads)
  prove every at, lead in answer.leads {
    lead.explains() == evidence.failures_left_with(named[..at], lead.groups[0].parts[0])
  }

  prove every run in runs {
    run.is_failure_left(named) == (run.outcome == :failed and run.parts.is_empty())
  } by {
    if run.parts.first() is some(part) {
      prove runs.count(each => each.is_failure_left(named) and each.parts.has(part)) == 0
    }
  }

  answer
}

// Evidence has only so many parts, so any rule for renaming does the same as some Map.
spec fn name_of(part: Int, names: Map<Int, Int>) -> Int { names.get(part) else 0 }

// The run as it would have been recorded under the new names.
spec fn Run.renamed(self, names: Map<Int, Int>) -> Run {
  Run { parts: @parts.map(part => name_of(part, names)), outcome: @outcome }
}

// True if both parts were in a run and get one name, though some run had one without the other.
spec fn is_clash(runs: [Run], names: Map<Int, Int>, a: Int, b: Int) -> Bool {
  runs.any(run => run.parts.has(a))
    and runs.any(run => run.parts.has(b))
    and name_of(a, names) == name_of(b, names)
    and runs.any(run => run.parts.has(a) != run.parts.has(b))
}

// Renamed evidence is that of the same runs under the new names, so the other laws here cover it.
pub fn rename_batch(batch: Evidence<Int>, runs: [Run], names: Map<Int, Int>) -> Evidence<Int>
    fails NameClash<Int> {
  proved require describes(batch, runs)
  claim never panics
  claim if fails {
    fails NameClash(clash) and is_clash(runs, names, clash.a, clash.b)
  }

  claim if succeeds {
    every a: Int {
      every b: Int { not is_clash(runs, names, a, b) }
    }
  }

  claim if succeeds {
    describes(result, runs.map(run => run.renamed(names)))
      and result.keeps_failures == batch.keeps_failures
      and result.failures_not_kept() == batch.failures_not_kept()
  }

  prove every part: Int {
    (batch.tally_of(part).runs() > 0) == runs.any(run => run.parts.has(part))
  } by {
    was_in_a_run(batch, runs, part)
  }

  renamed = batch.renamed(part => names.get(part) else 0)
  proof renaming_describes(batch, renamed, runs, names)
  renamed
}

// Kept failures follow the new names, so what's left and the leads do too.
pub fn rename_and_keep(batch: Evidence<Int>, runs: [Run], names: Map<Int, Int>) -> Evidence<Int>
    fails NameClash<Int> {
  proved require describes(batch, runs), keeps(batch, runs)
  claim if succeeds { keeps(result, runs.map(run => run.renamed(names))) }

  renamed = batch.renamed(part => names.get(part) else 0)
  prove any given: Map<Int, Int> {
    batch.is_renamed_as(renamed, given) and follows(given, names, batch)
  }

  prove every given: Map<Int, Int> {
    if batch.is_renamed_as(renamed, given) and follows(given, names, batch) {
      has_moved_failures(batch, renamed, names)
    }
  } by {
    failures_have_moved(batch, renamed, names, given)
  }

  proof renaming_keeps(batch, renamed, runs, names)
  renamed
}
