// A slow, plain model of SPEC.md, which keeps every run. It calls none of the package's logic.
import ochiai { Evidence, Group, Outcome, Tally }

// There are few parts, so that generated runs often overlap.
pub type Part = Int where 0 <= it < 6
pub const all_parts: List<Part> = [0, 1, 2, 3, 4, 5]

pub type Times = Int where 0 <= it <= 3
pub data Run { parts: List<Part>, outcome: Outcome, times: Times = 1 }

// Gives the runs to the real package.
pub fn evidence_of(runs: [Run]) -> Evidence<Part> {
  var evidence = Evidence<Part>.new()
  for run in runs { evidence.record(run.parts, run.outcome, run.times) }
  evidence
}

pub fn total(runs: [Run]) -> Tally {
  Tally {
    failed: runs.filter(run => run.outcome == :failed).sum(run => Int(run.times)),
    passed: runs.filter(run => run.outcome == :passed).sum(run => Int(run.times)),
  }
}

pub fn tally_of(runs: [Run], part: Part) -> Tally { total(runs.filter(run => run.parts.has(part))) }

pub fn separates(runs: [Run], a: Part, b: Part) -> Bool {
  runs.any(run => run.times > 0 and run.parts.has(a) != run.parts.has(b))
}

// `order` has all the parts, in the user's order.
pub fn ranking(runs: [Run], order: [Part] = all_parts) -> List<Group<Part>>? {
  all_failures = total(runs).failed
  if all_failures == 0 { return none }

  var left = order.filter(part => tally_of(runs, part) != Tally {})
  var groups = List<Group<Part>>()
  while not left.is_empty() {
    // Takes the first part that no other beats, and all that were in the same runs.
    best = left.first_where(part => not left.any(other => scores_higher(runs, other, part)))
      else panic("some part has the highest score")
    parts = left.filter(part => not separates(runs, part, best))
    groups.push(Group { parts, tally: tally_of(runs, best), all_failures })
    left = left.filter(part => not parts.has(part))
  }

  groups
}

fn scores_higher(runs: [Run], a: Part, b: Part) -> Bool {
  (a_top, a_bottom) = squared_score(runs, a)
  (b_top, b_bottom) = squared_score(runs, b)
  a_top * b_bottom > b_top * a_bottom
}

// Returns the square of the Ochiai score, as a numerator and a denominator.
fn squared_score(runs: [Run], part: Part) -> (Int, Int) {
  Tally { failed, passed } = tally_of(runs, part)
  (failed * failed, total(runs).failed * (failed + passed))
}
