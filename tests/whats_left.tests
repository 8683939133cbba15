import ochiai { AmbiguousOrder, Evidence, FailuresNotKept }
import random
import ./cases { shown, tied_suspects, two_faults, two_faults_ranking, two_faults_without_cache }
import ./model { Part, SmallRun, all_parts, evidence_of }

test "setting aside the first fault's failures shows the second" {
  evidence = two_faults()
  expect shown(evidence.ranking()) == two_faults_ranking
  expect shown(evidence.ranking_without(["cache"])) == two_faults_without_cache
  expect shown(evidence.ranking_without(["parse", "parse", "nowhere"])) == two_faults_without_cache
  expect shown(evidence.ranking_without([])) == two_faults_ranking
  expect evidence.ranking_without(["main"]) is none
  expect evidence.ranking_without(["cache", "font"]) is none
  expect shown(evidence.ranking()) == two_faults_ranking
}

test "a group of what's left is compared with one of the whole ranking by its own score" {
  some([cache, ..]) = two_faults().ranking() else panic("some runs failed")
  some([font, ..]) = two_faults().ranking_without(["cache"]) else panic("some failures are left")
  expect cache.parts == ["cache"] and font.parts == ["font"]
  expect font.outscores(cache) and not cache.outscores(font)
}

test "parts stay apart even if only a run that's set aside separated them" {
  expect shown(tied_suspects().ranking_without(["a"])) == [
    "b: 1/0 of 4, 0.50",
    "x z: 1/0 of 4, 0.50",
    "y: 1/0 of 4, 0.50",
    "a: 0/0 of 4, 0.00",
    "w: 0/1 of 4, 0.00",
  ]
}

test "a failure with no parts is never set aside" {
  var evidence = Evidence<Text>.new(keeps_failures: true)
  evidence.record(["a"], :passed)
  expect evidence.ranking_without(["a"]) is none and evidence.ranking_without([]) is none

  evidence.record([], :failed, times: 3)
  expect shown(evidence.ranking_without(["a"])) == ["a: 0/1 of 3, 0.00"]
}

test "a key that leaves two parts tied is refused, even if no failure is left" {
  var evidence = Evidence<Text>.new(keeps_failures: true)
  evidence.record(["a", "b"], each(:passed, :failed))
  expect evidence.ranking_without_by(["a"], name => name.size) fails AmbiguousOrder { .. }
  expect tied_suspects().ranking_without_by(["a"], name => name.size) fails AmbiguousOrder { .. }
}

test "what's left is refused once a failure hasn't been kept, even one that would be set aside" {
  var evidence = Evidence<Text>.new()
  evidence.record(["a", "b"], :passed)
  expect evidence.ranking_without(["a"]) is none

  evidence.record(["a"], :failed, times: 2)
  expect evidence.ranking_without(["a"]) fails FailuresNotKept { count: 2 }
  expect evidence.ranking_without_by([], name => name.size) fails FailuresNotKept { count: 2 }
  expect "{FailuresNotKept { count: 2 }}" == "the evidence didn't keep 2 failed runs"
}

test "what's left agrees with the model" (runs: List<SmallRun>, named: List<Part>, seed: u64) {
  var rng = random.new(seed), order = copy all_parts
  rng.shuffle(edit order)
  evidence = evidence_of(runs, keeps_failures: true)

  // A long list would seldom leave any failure.
  for size in 0..=named.size {
    few = named[..size]
    expect evidence.ranking_without(few) == model.ranking_without(runs, few)
    expect evidence.ranking_without_by(few, part => order.find(part) else panic("all are listed"))
      == model.ranking_without(runs, few, order)
  }
}

test "what's left has the counts of evidence that never had the runs set aside" (
  runs: List<SmallRun>,
  named: Part,
) {
  never_had = evidence_of(model.runs_left(runs, [named]))
  groups = evidence_of(runs, keeps_failures: true).ranking_without([named]) else {
    expect never_had.total.failed == 0
    return
  }

  for group in groups {
    expect group.all_failures == never_had.total.failed
    expect group.parts.all(part => never_had.tally_of(part) == group.tally)
  }
}
