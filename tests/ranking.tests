import ochiai { Evidence, Tally }
import random
import ./model { SmallRun, evidence_of }

// The middle of three numbers, from Jones and Harrold's papers. The fault is on line 7.
test "the faulty line of mid() comes first" {
  var evidence = Evidence<Int>.new()
  evidence.record([1, 2, 3, 4, 6, 7, 13], :passed)
  evidence.record([1, 2, 3, 4, 5, 13], :passed)
  evidence.record([1, 2, 3, 8, 9, 10, 13], :passed)
  evidence.record([1, 2, 3, 8, 9, 11, 13], :passed)
  evidence.record([1, 2, 3, 4, 6, 13], :passed)
  evidence.record([1, 2, 3, 4, 6, 7, 13], :failed)

  groups = evidence.ranking() else panic("a run failed")
  expect groups.map(group => "{group.parts} {group.score().to_fixed(2)}") == [
    "[7] 0.71",
    "[6] 0.58",
    "[4] 0.50",
    "[1, 2, 3, 13] 0.41",
    "[5] 0.00",
    "[8, 9] 0.00",
    "[10] 0.00",
    "[11] 0.00",
  ]
}

test "README.md's example prints what it says" {
  var evidence = Evidence<Text>.new()
  evidence.record(["parse", "cache", "evict"], :failed)
  evidence.record(["parse", "render"], :passed)
  evidence.record(["parse", "cache", "evict", "render"], :failed)

  groups = evidence.ranking() else panic("a run failed")
  expect groups.map(group => "{group.score().to_fixed(2)} {group.parts.join(", ")}")
    == ["1.00 cache, evict", "0.82 parse", "0.50 render"]
}

test "there's no ranking until a run fails" {
  var evidence = Evidence<Text>.new()
  expect evidence.ranking() is none
  evidence.record(["a"], :passed)
  expect evidence.ranking() is none
}

test "a failure that involved no parts blames none of them" {
  var evidence = Evidence<Text>.new()
  evidence.record([], :failed)
  expect evidence.ranking() is some([])
  evidence.record(["a"], :passed)
  expect evidence.ranking() is some([group]) and group.score() == 0.0
}

test "a failure that involved no parts lowers a score, and such a pass doesn't" {
  var evidence = Evidence<Text>.new()
  evidence.record(["a"], :failed)
  evidence.record([], :passed, times: 5)
  expect evidence.ranking() is some([group]) and group.score() == 1.0
  evidence.record([], :failed, times: 3)
  expect evidence.ranking() is some([group]) and group.score() == 0.5
}

test "an exact tie between different counts follows the order of the parts" {
  (rare, common) = each(("a", "b"), ("b", "a"))
  var evidence = Evidence<Text>.new()
  evidence.record([rare, common], :failed)
  evidence.record([common], :failed, times: 2)
  evidence.record([common], :passed, times: 6)

  some([first, second]) = evidence.ranking() else panic("there are two groups")
  expect first.parts == ["a"] and second.parts == ["b"]
  expect not first.outscores(second) and first.score() == second.score()
}

test "one pass among the most runs that fit still lowers a part" {
  var evidence = Evidence<Text>.new()
  evidence.record(["a", "b"], :failed, times: Int.max_value() - 1)
  evidence.record(["a"], :passed)

  some([first, second]) = evidence.ranking() else panic("there are two groups")
  expect first.parts == ["b"] and first.outscores(second)
  expect second.tally == Tally { failed: Int.max_value() - 1, passed: 1 }
}

data Line { file: Text, number: Int }
Line is Ordered

test "a part can be a record with its own order" {
  var evidence = Evidence<Line>.new()
  lines = [
    Line { file: "b", number: 1 },
    Line { file: "a", number: 10 },
    Line { file: "a", number: 9 },
  ]
  evidence.record(lines, :failed)
  expect evidence.ranking() is some([group]) and group.parts == lines.reversed()
}

test "the ranking agrees with the model" (runs: List<SmallRun>) {
  expect evidence_of(runs).ranking() == model.ranking(runs)
}

test "the order of the runs, and of their parts, doesn't matter" (runs: List<SmallRun>, seed: u64) {
  var rng = random.new(seed), shuffled = copy runs
  rng.shuffle(edit shuffled)
  for edit run in shuffled { rng.shuffle(edit run.parts) }
  expect evidence_of(shuffled).ranking() == evidence_of(runs).ranking()
}

test "groups from different rankings are compared by their own scores" {
  var day = Evidence<Text>.new(), night = Evidence<Text>.new()
  day.record(["oven"], :failed)
  night.record(["oven"], :failed, times: 4)
  night.record(["press"], :failed, times: 96)

  some([by_day]) = day.ranking() else panic("there's one group")
  some([_, by_night]) = night.ranking() else panic("there are two groups")
  expect by_day.score() == 1.0 and by_night.score() == 0.2
  expect by_day.outscores(by_night) and not by_night.outscores(by_day)
}
