// A slow, plain model of SPEC.md, which keeps every run. It calls none of the package's logic.
import big
import ochiai { Count, Evidence, Group, Lead, Leads, Outcome, Tally }

// There are few parts, so that generated runs often overlap.
pub type Part = Int where 0 <= it < 6
pub const all_parts: List<Part> = [0, 1, 2, 3, 4, 5]

pub data Run { parts: List<Part>, outcome: Outcome, times: Count = 1 }

// Any list of these fits in one Evidence, and their scores often tie.
pub type SmallRun = Run where it.times <= 3

// Gives the runs to the real package.
pub fn evidence_of(runs: [Run], keeps_failures: Bool = false) -> Evidence<Part> {
  var evidence = Evidence<Part>.new(keeps_failures)
  for run in runs { evidence.record(run.parts, run.outcome, run.times) }
  evidence
}

pub fn total(runs: [Run]) -> Tally {
  Tally {
    failed: runs.filter(run => run.outcome == :failed).sum(run => Int(run.times)),
    passed: runs.filter(run => run.outcome == :passed).sum(run => Int(run.times)),
  }
}

// True if one Evidence can hold all of these.
pub fn fit(runs: [Run]) -> Bool { runs.sum(run => i128(run.times)) <= Int.max_value() }

pub fn tally_of(runs: [Run], part: Part) -> Tally { total(runs.filter(run => run.parts.has(part))) }

pub fn separates(runs: [Run], a: Part, b: Part) -> Bool {
  runs.any(run => run.times > 0 and run.parts.has(a) != run.parts.has(b))
}

// Expects the real package's evidence to have the counts and separations of these runs.
pub fn expect_counts_of(runs: [Run], evidence: Evidence<Part>) {
  expect evidence.total == total(runs)
  for a in all_parts {
    expect evidence.tally_of(a) == tally_of(runs, a)
    for b in all_parts { expect evidence.separates(a, b) == separates(runs, a, b) }
  }
}

// Returns the runs as they'd have been recorded under the new names.
pub fn renamed(runs: [Run], rule: pure fn(Part) -> Part) -> List<Run> {
  runs.map(run => Run { ..run, parts: run.parts.map(rule) })
}

// True if both parts were in a run, and the rule gives them one name though some run separates
// them.
pub fn is_clash(runs: [Run], rule: pure fn(Part) -> Part, a: Part, b: Part) -> Bool {
  [a, b].all(part => tally_of(runs, part) != Tally {})
    and rule(a) == rule(b)
    and separates(runs, a, b)
}

// `order` has all the parts, in the user's order.
pub fn ranking(runs: [Run], order: [Part] = all_parts) -> List<Group<Part>>? {
  all_failures = total(runs).failed
  if all_failures == 0 { return none }

  var left = order.filter(part => tally_of(runs, part) != Tally {})
  var groups = List<Group<Part>>()
  while not left.is_empty() {
    // Takes the first part that no other beats, and all that were in the same runs.
    best = left.first_where(part => not left.any(other => scores_higher(runs, other, part)))
      else panic("some part has the highest score")
    parts = left.filter(part => not separates(runs, part, best))
    groups.push(Group { parts, tally: tally_of(runs, best), all_failures })
    left = left.filter(part => not parts.has(part))
  }

  groups
}

// Returns the runs, less each failure that involved a named part.
pub fn runs_left(runs: [Run], named: [Part]) -> List<Run> {
  runs.filter(run => run.outcome == :passed or not run.parts.any(part => named.has(part)))
}

// The groups are those of all the runs, and everything else comes from the runs that are left.
pub fn ranking_without(
  runs: [Run],
  named: [Part],
  order: [Part] = all_parts,
) -> List<Group<Part>>? {
  left = runs_left(runs, named)
  all_failures = total(left).failed
  if all_failures == 0 { return none }

  var unranked = order.filter(part => tally_of(runs, part) != Tally {})
  var groups = List<Group<Part>>()
  while not unranked.is_empty() {
    // A part with no failure left scores 0, even if it has no runs left.
    suspects = unranked.filter(part => tally_of(left, part).failed > 0)
    best = suspects.first_where(part => not suspects.any(other => scores_higher(left, other, part)))
      else unranked[0]
    parts = unranked.filter(part => not separates(runs, part, best))
    groups.push(Group { parts, tally: tally_of(left, best), all_failures })
    unranked = unranked.filter(part => not parts.has(part))
  }

  groups
}

pub fn leads(runs: [Run], order: [Part] = all_parts) -> Leads<Part> {
  var found = List<Lead<Part>>(), named = List<Part>()
  loop {
    left = runs_left(runs, named)
    failures = left.filter(run => run.outcome == :failed and run.times > 0)
    if failures.all(run => run.parts.is_empty()) {
      return Leads { leads: found, unexplained: total(left).failed }
    }

    groups = ranking_without(runs, named, order) else panic("a failure is left")
    top = groups[0].parts[0]
    alike = groups.filter(
      group => not separates(failures, top, group.parts[0])
        and not scores_higher(left, top, group.parts[0])
    )
    found.push(Lead { groups: alike })
    named.extend(groups[0].parts)
  }
}

pub fn scores_higher(runs: [Run], a: Part, b: Part) -> Bool { scores_higher_in(runs, a, runs, b) }

// The same, where each part is scored by its own runs.
pub fn scores_higher_in(a_runs: [Run], a: Part, b_runs: [Run], b: Part) -> Bool {
  (a_top, a_bottom) = squared_score(a_runs, a)
  (b_top, b_bottom) = squared_score(b_runs, b)
  a_top.mul(b_bottom).compare(b_top.mul(a_bottom)) > 0
}

// Returns the square of the Ochiai score, as a numerator and a denominator.
fn squared_score(runs: [Run], part: Part) -> (big.Integer, big.Integer) {
  Tally { failed, passed } = tally_of(runs, part)
  (
    big.Integer.from_int(failed).pow(2),
    big.Integer.from_int(total(runs).failed).mul_int(failed + passed),
  )
}

// Returns the Ochiai score in plain floats, which round at each step.
pub fn score(runs: [Run], part: Part) -> F64 {
  Tally { failed, passed } = tally_of(runs, part)
  F64(failed) / (F64(total(runs).failed) * F64(failed + passed)).sqrt()
}
