import ochiai { Evidence, Tally, TooManyRuns }
import ./model { SmallRun, evidence_of }

test "a part that's listed twice counts once" {
  var evidence = Evidence<Text>.new()
  evidence.record(["loop", "exit", "loop"], :failed)
  expect evidence.tally_of("loop") == Tally { failed: 1 }
  expect not evidence.separates("loop", "exit")
}

test "a run with no parts counts only in the total" {
  var evidence = Evidence<Text>.new()
  evidence.record([], :failed)
  expect evidence.total == Tally { failed: 1 }
  expect evidence.tally_of("other") == Tally {}
}

test "parts with equal counts are separated if their runs differ" {
  var evidence = Evidence<Text>.new()
  evidence.record(["a"], :failed)
  evidence.record(["b"], :failed)
  expect evidence.tally_of("a") == evidence.tally_of("b")
  expect evidence.separates("a", "b")
}

test "a run that happened no times separates nothing" {
  var evidence = Evidence<Text>.new()
  evidence.record(["a", "b"], :passed)
  evidence.record(["a", "c"], :failed, times: 0)
  expect evidence.total == Tally { passed: 1 }
  expect not evidence.separates("a", "b") and not evidence.separates("c", "unheard of")
}

test "runs that don't fit are refused, and change nothing" {
  most = Int.max_value()
  var evidence = Evidence<Text>.new()
  evidence.record(["a", "b"], :passed, times: most - 1)
  expect evidence.record(["a"], each(:failed, :passed), times: 2) fails TooManyRuns {}
  expect evidence.total == Tally { passed: most - 1 }
  expect evidence.tally_of("a") == evidence.total and not evidence.separates("a", "b")

  evidence.record(["a"], :failed)
  expect evidence.tally_of("a") == Tally { failed: 1, passed: most - 1 }
  expect "{TooManyRuns {}}" == "the evidence can't hold more than 9223372036854775807 runs"
}

test "counts and separations agree with the model" (runs: List<SmallRun>) {
  model.expect_counts_of(runs, evidence_of(runs))
}
