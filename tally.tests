import big

fn tally(failed: Count, passed: Count) -> Tally { Tally { failed, passed } }

test "a score is failed / sqrt(all failures * runs)" {
  expect tally(4, 0).score(4) == 1.0
  expect tally(1, 3).score(1) == 0.5
  expect tally(3, 6).score(16) == 0.25
  expect tally(0, 5).score(2) == 0.0
  expect Tally {}.score(0) == 0.0
  expect tally(max_runs, 0).score(max_runs) == 1.0
}

test "more failures and fewer passes score higher" {
  expect tally(3, 2).outscores(tally(2, 2))
  expect tally(2, 1).outscores(tally(2, 2))
  expect tally(1, max_runs - 1).outscores(tally(0, 1))
  expect tally(1, 9).outscores(Tally {})
}

test "different counts can tie, where plain floats would tell them apart" {
  expect 1.0 / (3.0 * 1.0).sqrt() != 3.0 / (3.0 * 9.0).sqrt()
  expect not tally(1, 0).outscores(tally(3, 6)) and not tally(3, 6).outscores(tally(1, 0))
  expect tally(1, 0).score(3) == tally(3, 6).score(3)
}

test "scores that no float can tell apart are still in order" {
  (higher, lower) = (tally(max_runs - 1, 0), tally(max_runs - 1, 1))
  expect higher.score(max_runs - 1) == lower.score(max_runs - 1)
  expect higher.outscores(lower) and not lower.outscores(higher)
}

// Returns a.failed² * b.runs, with no limit on its size.
fn cross_product(a: Tally, b: Tally) -> big.Integer {
  big.Integer.from_int(a.failed).pow(2).mul_int(max(b.failed + b.passed, 1))
}

test "comparing agrees with big integers" (a: Tally, b: Tally) {
  expect a.outscores(b) == (cross_product(a, b).compare(cross_product(b, a)) > 0)
}

test "the floats never contradict the exact order" (a: Tally, b: Tally, all_failures: Count) {
  all = max(all_failures, max(a.failed, b.failed))
  expect 0.0 <= a.score(all) <= 1.0
  if not a.outscores(b) { expect a.score(all) <= b.score(all) }
}

test "a sum is refused only past the largest count" {
  expect tally(1, 2).checked_add(tally(max_runs - 3, 0)) == tally(max_runs - 2, 2)
  expect tally(1, 2).checked_add(tally(max_runs - 2, 0)) is none
  expect tally(max_runs, 0).checked_add(tally(0, max_runs)) is none
}
