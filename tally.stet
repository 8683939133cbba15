// Counts of failed and passed runs, and the Ochiai score that's worked out from them.

import big

pub type Count = Int where it >= 0

// The most runs that a Tally can hold, which is the largest Int.
pub const max_runs = 0x7fff_ffff_ffff_ffff

// How many runs failed, and how many passed.
pub data Tally { failed: Count = 0, passed: Count = 0 } where failed <= max_runs - passed

pub fn Tally.runs(self) -> Count { @failed + @passed }

// Returns true if these runs could be some of those in `total`.
pub fn Tally.is_within(self, total: Tally) -> Bool {
  @failed <= total.failed and @passed <= total.passed
}

// Returns the sum, or none if that would be more than `max_runs` runs.
pub fn Tally.checked_add(self, other: Tally) -> Tally? {
  if @runs() > max_runs - other.runs() { return none }
  Tally { failed: @failed + other.failed, passed: @passed + other.passed }
}

// Returns true if a part with this tally has a higher score than a part with the other, in the same
// evidence. The comparison is exact.
//
// A score is failed / sqrt(all failures * runs). Both parts have the same number for all failures,
// so it's enough to compare failed² / runs, and that's done by multiplying across.
pub fn Tally.outscores(self, other: Tally) -> Bool {
  square_times(@failed, max(other.runs(), 1)) > square_times(other.failed, max(@runs(), 1))
}

const digit_base: i128 = 1 << 63

// Returns n² * factor, which can take 189 bits, as (high, low). Its value is high * 2^63 + low.
fn square_times(n: Count, factor: Count) -> (i128, i128) {
  square = i128(n) * n
  low = square % digit_base * factor
  (square / digit_base * factor + low / digit_base, low % digit_base)
}

// Returns the Ochiai score, from 0 to 1, of a part that was in these runs, out of evidence that has
// `all_failures` failed runs.
//
// The fraction under the root is rounded only once. So equal scores give the same float, and a
// higher score never gives a lower one, which arithmetic on floats wouldn't ensure.
pub fn Tally.score(self, all_failures: Count) -> F64 {
  require @failed <= all_failures

  if @failed == 0 { return 0.0 }
  numerator = big.Integer.from_i128(i128(@failed) * @failed)
  denominator = big.Integer.from_i128(i128(all_failures) * @runs())
  square = numerator.divide_to_float(denominator) else panic("a fraction up to 1 is finite")
  square.sqrt()
}
