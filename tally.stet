// Counts of failed and passed runs, and the Ochiai score that's worked out from them.

import big

pub type Count = Int where it >= 0

// The most runs that a Tally can hold, which is the largest Int.
pub const max_runs = 0x7fff_ffff_ffff_ffff

// How many runs failed, and how many passed.
pub data Tally { failed: Count = 0, passed: Count = 0 } where failed <= max_runs - passed

pub fn Tally.runs(self) -> Count { @failed + @passed }

// Returns true if these runs could be some of those in `total`.
pub fn Tally.is_within(self, total: Tally) -> Bool {
  @failed <= total.failed and @passed <= total.passed
}

pub spec fn is_sum(sum: Tally, a: Tally, b: Tally) -> Bool {
  sum.failed == a.failed + b.failed and sum.passed == a.passed + b.passed
}

// Returns the sum, or none if that would be more than `max_runs` runs.
pub fn Tally.checked_add(self, other: Tally) -> Tally? {
  claim (result is none) == (@failed + @passed + other.failed + other.passed >= 1 << 63)
  claim if result is some(sum) { is_sum(sum, self, other) }

  if @runs() > max_runs - other.runs() { return none }
  Tally { failed: @failed + other.failed, passed: @passed + other.passed }
}

// Ochiai's formula, squared so that it needs no root: failed² / (all failures * runs), or 0 for a
// part that was in no failure. This says that a's is greater than b's, each in its own evidence.
pub spec fn has_higher_score(a: Tally, a_all_failures: Int, b: Tally, b_all_failures: Int) -> Bool {
  if b.failed == 0 { return a.failed > 0 }
  a.failed * a.failed * (b_all_failures * (b.failed + b.passed))
    > b.failed * b.failed * (a_all_failures * (a.failed + a.passed))
}

// Returns true if a part with tally `a` has a higher score than one with `b`, each in evidence that
// has that many failed runs. The squared scores are compared exactly, by multiplying across.
pub fn is_score_higher(a: Tally, a_all_failures: Count, b: Tally, b_all_failures: Count) -> Bool {
  claim result == has_higher_score(a, a_all_failures, b, b_all_failures)

  if b.failed == 0 { return a.failed > 0 }
  wide_product(i128(a.failed) * a.failed, i128(b_all_failures) * b.runs())
    > wide_product(i128(b.failed) * b.failed, i128(a_all_failures) * a.runs())
}

// Returns true if a part with this tally has a higher score than a part with the other, in the same
// evidence. The comparison is exact. A user's tallies may come from different evidence, so users
// only have `Group.outscores`.
internal fn Tally.outscores(self, other: Tally) -> Bool {
  claim every all_failures: Count {
    if all_failures > 0 {
      result == has_higher_score(self, all_failures, other, all_failures)
    }
  }

  is_score_higher(self, 1, other, 1)  // The same number for all failures cancels, whatever it is.
}

const digit_base: i128 = 1 << 63

type Digit = i128 where 0 <= it < digit_base
type TwoDigits = i128 where 0 <= it < digit_base * digit_base

// Returns a * b, which can take 252 bits, as (high, middle, low) in base 2^63.
fn wide_product(a: TwoDigits, b: TwoDigits) -> (i128, Digit, Digit) {
  claim never panics
  claim (result.0 * digit_base + result.1) * digit_base + result.2 == a * b

  (a_high, a_low) = (Digit(a >> 63), last_digit(a))
  (b_high, b_low) = (Digit(b >> 63), last_digit(b))
  low = a_low * b_low
  middle = a_high * b_low + a_low * b_high + (low >> 63)
  (a_high * b_high + (middle >> 63), last_digit(middle), last_digit(low))
}

fn last_digit(n: i128) -> Digit { n & (digit_base - 1) }

// Returns the Ochiai score, from 0 to 1, of a part that was in these runs, out of evidence that has
// `all_failures` failed runs.
//
// The fraction under the root is rounded only once. So equal scores give the same float, and a
// higher score never gives a lower one, which arithmetic on floats wouldn't ensure.
pub fn Tally.score(self, all_failures: Count) -> F64 {
  require @failed <= all_failures

  if @failed == 0 { return 0.0 }
  numerator = big.Integer.from_i128(i128(@failed) * @failed)
  denominator = big.Integer.from_i128(i128(all_failures) * @runs())
  square = numerator.divide_to_float(denominator) else panic("a fraction up to 1 is finite")
  square.sqrt()
}

// Scores are in a consistent order, as a sort needs.
pub proof fn scores_are_ordered(a: Tally, b: Tally, c: Tally) {
  claim not (a.outscores(b) and b.outscores(a))
  claim if a.outscores(c) { a.outscores(b) or b.outscores(c) }

  if not a.outscores(b) and not b.outscores(c) {
    fractions_are_ordered(
      a.failed * a.failed,
      max(a.runs(), 1),
      b.failed * b.failed,
      max(b.runs(), 1),
      c.failed * c.failed,
      max(c.runs(), 1),
    )
  }
}

// Among parts that were in a failure, more failures or fewer passes always give a higher score.
pub proof fn worse_counts_outscore(a: Tally, b: Tally) {
  claim if a.failed > 0 and a.failed >= b.failed and a.passed <= b.passed and a != b {
    a.outscores(b)
  }
}

// If a / x <= b / y <= c / z, then a / x <= c / z.
proof fn fractions_are_ordered(a: Int, x: Int, b: Int, y: Int, c: Int, z: Int) {
  require x > 0, y > 0, z > 0, a * y <= b * x, b * z <= c * y
  claim a * z <= c * x
}
