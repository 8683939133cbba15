// A slow, plain model of SPEC.md, which keeps every run. It calls none of the package's logic.
import ochiai { Evidence, Outcome, Tally }

// There are few parts, so that generated runs often overlap.
pub type Part = Int where 0 <= it < 6
pub const all_parts: List<Part> = [0, 1, 2, 3, 4, 5]

pub type Times = Int where 0 <= it <= 3
pub data Run { parts: List<Part>, outcome: Outcome, times: Times = 1 }

// Gives the runs to the real package.
pub fn evidence_of(runs: [Run]) -> Evidence<Part> {
  var evidence = Evidence<Part>.new()
  for run in runs { evidence.record(run.parts, run.outcome, run.times) }
  evidence
}

pub fn total(runs: [Run]) -> Tally {
  Tally {
    failed: runs.filter(run => run.outcome == :failed).sum(run => Int(run.times)),
    passed: runs.filter(run => run.outcome == :passed).sum(run => Int(run.times)),
  }
}

pub fn tally_of(runs: [Run], part: Part) -> Tally { total(runs.filter(run => run.parts.has(part))) }

pub fn separates(runs: [Run], a: Part, b: Part) -> Bool {
  runs.any(run => run.times > 0 and run.parts.has(a) != run.parts.has(b))
}
