// The package's laws, stated about the runs themselves, which the package doesn't keep. This file
// is only here for its proofs, and users can't import it.
import bytes { Bytes }
import json { Json }
import ./ochiai { Evidence, Group, Leads, Outcome, SavedEvidence, TooManyRuns }
import ./tally

pub data Run { parts: List<Int>, outcome: Outcome }

// True if the evidence says just what these runs do.
pub spec fn describes(evidence: Evidence<Int>, runs: [Run]) -> Bool {
  evidence.total.failed == runs.count(run => run.outcome == :failed)
    and evidence.total.passed == runs.count(run => run.outcome == :passed)
    and (every part: Int {
      evidence.tally_of(part).failed
          == runs.count(run => run.outcome == :failed and run.parts.has(part))
        and evidence.tally_of(part).passed
          == runs.count(run => run.outcome == :passed and run.parts.has(part))
    })
    and every a: Int {
      every b: Int {
        evidence.separates(a, b) == runs.any(run => run.parts.has(a) != run.parts.has(b))
      }
    }
}

// Recording runs one at a time gives evidence that describes them.
pub fn evidence_of(runs: [Run]) -> Evidence<Int> fails TooManyRuns {
  claim succeeds and describes(result, runs)

  var evidence = Evidence<Int>.new()
  for at, run in runs {
    invariant describes(evidence, runs[..at]) and evidence.total.runs() == at

    evidence.record(run.parts, run.outcome)
  }

  evidence
}

// Recording with `times` is the same as recording that many runs, including none. It works on any
// evidence that describes its runs, such as some that was merged or loaded.
pub fn record_repeats(edit evidence: Evidence<Int>, runs: [Run], run: Run, repeats: [Run])
    fails TooManyRuns {
  proved require describes(evidence, runs), every repeat in repeats { repeat == run }
  claim succeeds and describes(evidence, runs + repeats)

  evidence.record(run.parts, run.outcome, times: repeats.size)
}

// Merged evidence describes the runs of both sides, however each side was put together.
pub fn merge_batches(
  edit ours: Evidence<Int>,
  theirs: Evidence<Int>,
  our_runs: [Run],
  their_runs: [Run],
) fails TooManyRuns {
  proved require describes(ours, our_runs), describes(theirs, their_runs)
  claim succeeds and describes(ours, our_runs + their_runs)

  ours.merge(theirs)
}

// Evidence that's saved always loads, with the same counts and groups.
//
// `json.encode` and `json.decode` call `stand_in` and `from_stand_in` themselves. These laws spell
// those calls out, since the formats' own laws don't cover a stand-in that drops something, as ours
// drops the labels.
fn via_json<Part: Key + Copy + Owned + Json>(evidence: Evidence<Part>) -> Evidence<Part>? {
  claim result is some(loaded) and loaded.agrees_with(evidence)

  saved = json.encode(evidence.stand_in())
  Evidence.from_stand_in(try json.try_decode<SavedEvidence<Part>>(saved))
}

fn via_bytes<Part: Key + Copy + Owned + Bytes<bytes.Anywhere>>(
  evidence: Evidence<Part>,
) -> Evidence<Part>? {
  claim result is some(loaded) and loaded.agrees_with(evidence)

  saved = bytes.encode(evidence.stand_in())
  Evidence.from_stand_in(try bytes.try_decode<SavedEvidence<Part>>(saved))
}

// So a batch that crosses processes still describes its runs, and the other laws here cover it.
pub fn send_batch(batch: Evidence<Int>, runs: [Run], as_json: Bool) -> Evidence<Int>? {
  proved require describes(batch, runs)
  claim result is some(received) and describes(received, runs)

  if as_json { via_json(batch) } else { via_bytes(batch) }
}

// Evidence of the same runs, in any order, gives the same ranking.
pub proof fn order_is_ignored(a: Evidence<Int>, b: Evidence<Int>, runs: [Run], shuffled: [Run]) {
  require describes(a, runs), describes(b, shuffled), is_permutation(runs, shuffled)
  claim a.ranking() == b.ranking()

  prove a.agrees_with(b)

  if a.ranking() is some(ours) and b.ranking() is some(theirs) {
    a.rankings_agree(b, ours, theirs, (x, y) => x < y)
  }
}

// Under any key, evidence of the same runs is refused alike, or else gives the same ranking.
fn order_is_ignored_by<K: Ordered>(
  key: pure fn(Int) -> K,
  a: Evidence<Int>,
  b: Evidence<Int>,
  runs: [Run],
  shuffled: [Run],
) -> Bool {
  proved require describes(a, runs), describes(b, shuffled), is_permutation(runs, shuffled)
  claim result

  prove a.agrees_with(b)
  proof a.ties_agree(b, (x, y) => key(x) < key(y))

  ours = a.ranking_by(key) catch _ {
    _ = b.ranking_by(key) catch _ { return true }
    return false
  }

  theirs = b.ranking_by(key) catch _ { return false }

  proof if ours is some(our_groups) and theirs is some(their_groups) {
    a.rankings_agree(b, our_groups, their_groups, (x, y) => key(x) < key(y))
  }

  ours == theirs
}

// Proves that for every key that gives an Int, or an Int and a float, which may be a NaN. Evidence
// has only so many parts, so any key does the same as some Map.
pub fn order_is_ignored_by_any_key(
  a: Evidence<Int>,
  b: Evidence<Int>,
  runs: [Run],
  shuffled: [Run],
  places: Map<Int, Int>,
  readings: Map<Int, (Int, F64)>,
) -> Bool {
  proved require describes(a, runs), describes(b, shuffled), is_permutation(runs, shuffled)
  claim result

  order_is_ignored_by(part => places.get(part) else 0, a, b, runs, shuffled)
    and order_is_ignored_by(part => readings.get(part) else (0, 0.0), a, b, runs, shuffled)
}

// No part is blamed twice, or left out, or blamed without having been in a run.
pub proof fn each_part_is_ranked_once(evidence: Evidence<Int>, runs: [Run], part: Int) {
  require describes(evidence, runs)
  claim if evidence.ranking() is some(groups) {
    groups.any(group => group.parts.has(part)) == runs.any(run => run.parts.has(part))
  }

  claim if evidence.ranking() is some(groups) {
    every j in 0..groups.size {
      every i in 0..j {
        not (groups[i].parts.has(part) and groups[j].parts.has(part))
      }
    }
  }

  if runs.first_where(run => run.parts.has(part)) is some(run) {
    prove evidence.tally_of(part).runs() > 0
  }

  if evidence.ranking() is some(groups) {
    evidence.groups_are_disjoint(groups, part, (a, b) => a < b)
  }
}

// A part that was in no failure is never put above one that was.
pub proof fn the_innocent_come_last(evidence: Evidence<Int>) {
  claim if evidence.ranking() is some(groups) {
    every j in 0..groups.size {
      every i in 0..j { groups[i].tally.failed > 0 or groups[j].tally.failed == 0 }
    }
  }
}

// A group is only put above one that was in a failure if it has more failures, fewer passes or just
// the same counts. This doesn't depend on how the formula is written down.
pub proof fn worse_counts_come_first(evidence: Evidence<Int>, i: Int, j: Int) {
  claim if evidence.ranking() is some(groups) and 0 <= i < j < groups.size {
    (above, below) = (groups[i].tally, groups[j].tally)
    below.failed == 0
      or above.failed > below.failed
      or above.passed < below.passed
      or above == below
  }

  if evidence.ranking() is some(groups) and 0 <= i < j < groups.size {
    tally.worse_counts_outscore(groups[j].tally, groups[i].tally)
  }
}

// Generic code is proved only for the types and keys that something calls it with.
pub fn rank_names(evidence: Evidence<Text>) -> List<Group<Text>>? { evidence.ranking() }

pub fn rank_names_by_size(evidence: Evidence<Text>) -> List<Group<Text>>? {
  evidence.ranking_by(name => name.size)
}

pub fn rank_names_without(evidence: Evidence<Text>, named: [Text]) -> List<Group<Text>>? {
  evidence.ranking_without(named)
}

pub fn lead_to_names(evidence: Evidence<Text>) -> Leads<Text> { evidence.leads() }

pub fn send_names(batch: Evidence<Text>, as_json: Bool) -> Evidence<Text>? {
  if as_json { via_json(batch) } else { via_bytes(batch) }
}
