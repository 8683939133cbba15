// The two bodies of evidence that the owner's cases are about, and a short way to write an answer.
import ochiai { Evidence, Group, Leads }

// Both cache and font are faulty. Cache fails more often, which hides font in the ranking.
pub fn two_faults() -> Evidence<Text> {
  var evidence = Evidence<Text>.new(keeps_failures: true)
  evidence.record(["main", "parse", "cache"], :failed, times: 6)
  evidence.record(["main", "parse"], :passed, times: 2)
  evidence.record(["main", "render", "font"], :failed, times: 2)
  evidence.record(["main", "render"], :passed, times: 4)
  evidence
}

// Once a's failures are set aside, b, y and the group of x and z all tie, and all but b are in the
// same failure. Two failures have no parts.
pub fn tied_suspects() -> Evidence<Text> {
  var evidence = Evidence<Text>.new(keeps_failures: true)
  evidence.record(["a"], :failed, times: 5)
  evidence.record(["a", "y"], :failed)
  evidence.record(["x", "y", "z"], :failed)
  evidence.record(["b"], :failed)
  evidence.record(["w"], :passed)
  evidence.record([], :failed, times: 2)
  evidence
}

fn shown_parts<Part: Shown>(group: Group<Part>) -> Text {
  group.parts.map(part => "{part}").join(" ")
}

// Writes each group as its parts, its failed/passed runs, all the failures and its score.
pub fn shown<Part: Shown>(ranking: List<Group<Part>>?) -> List<Text> {
  groups = ranking else return ["no ranking"]
  groups.map(group => {
    counts = "{group.tally.failed}/{group.tally.passed} of {group.all_failures}"
    "{shown_parts(group)}: {counts}, {group.score().to_fixed(2)}"
  })
}

// Writes each lead as its groups, the failures that it explains, its passes and its score.
pub fn shown_leads<Part: Shown>(answer: Leads<Part>) -> List<Text> {
  var lines = answer.leads.map(lead => {
    groups = lead.groups.map(group => shown_parts(group)).join(" | ")
    "{groups}: {lead.explains()}/{lead.passes()}, {lead.score().to_fixed(2)}"
  })

  lines.push("{answer.unexplained} unexplained")
  lines
}

pub const two_faults_leads: List<Text> = ["cache: 6/0, 0.87", "font: 2/0, 1.00", "0 unexplained"]

pub const two_faults_ranking: List<Text> = [
  "cache: 6/0 of 8, 0.87",
  "main: 8/6 of 8, 0.76",
  "parse: 6/2 of 8, 0.75",
  "font: 2/0 of 8, 0.50",
  "render: 2/4 of 8, 0.29",
]

pub const two_faults_without_cache: List<Text> = [
  "font: 2/0 of 2, 1.00",
  "render: 2/4 of 2, 0.58",
  "main: 2/6 of 2, 0.50",
  "cache: 0/0 of 2, 0.00",
  "parse: 0/2 of 2, 0.00",
]
