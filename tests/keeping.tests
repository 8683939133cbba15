import ochiai { Evidence, TooManyRuns }
import ./model { SmallRun, evidence_of }

test "evidence keeps its failures only if it was started that way" {
  keeps_failures = each(false, true)
  var evidence = Evidence<Text>.new(keeps_failures)
  evidence.record(["a"], :failed, times: 2)
  evidence.record([], :failed)
  evidence.record(["a"], :passed)
  expect evidence.keeps_failures == keeps_failures
  expect evidence.failures_not_kept() == if keeps_failures { 0 } else { 3 }
  expect not Evidence<Text>.new().keeps_failures
}

test "the two kinds merge either way, and the receiver stays the kind that it was" (
  ours: List<SmallRun>,
  theirs: List<SmallRun>,
  we_keep: Bool,
  they_keep: Bool,
) {
  var evidence = evidence_of(ours, we_keep)
  evidence.merge(evidence_of(theirs, they_keep))
  not_kept = if not we_keep { ours + theirs } else if not they_keep { copy theirs } else { [] }
  expect evidence.keeps_failures == we_keep
  expect evidence.failures_not_kept() == model.total(not_kept).failed
  expect evidence.ranking() == model.ranking(ours + theirs)
}

test "failures that don't fit aren't kept" {
  var evidence = Evidence<Text>.new(keeps_failures: true)
  evidence.record(["a"], :failed, times: Int.max_value())
  expect evidence.record(["a"], :failed) fails TooManyRuns {}
  expect evidence.merge(evidence) fails TooManyRuns {}
  expect evidence.failures_not_kept() == 0
}
