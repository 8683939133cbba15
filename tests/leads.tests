import ochiai { AmbiguousOrder, Evidence, FailuresNotKept, TooManyRuns }
import random
import ./cases {
  shown, shown_leads, tied_suspects, two_faults, two_faults_leads, two_faults_ranking,
}
import ./model { Run, SmallRun, all_parts, evidence_of }

test "each fault gets a lead" {
  evidence = two_faults()
  expect shown_leads(evidence.leads()) == two_faults_leads
  expect shown(evidence.ranking()) == two_faults_ranking
}

test "README.md's example with two faults prints what it says" {
  evidence = two_faults()
  ranking = evidence.ranking() else panic("a run failed")
  left = evidence.ranking_without(["cache"]) else panic("a failure is left")
  expect ranking.map(group => group.parts[0]).join(", ") == "cache, main, parse, font, render"
  expect left.map(group => group.parts[0]).join(", ") == "font, render, main, cache, parse"
  expect evidence.leads().leads
      .map(lead => "{lead.groups[0].parts.join(", ")} explains {lead.explains()} failures")
    == ["cache explains 6 failures", "font explains 2 failures"]
}

test "groups that tie in the same failures left share a lead, and other ties follow the order" {
  evidence = tied_suspects()
  expect shown_leads(evidence.leads())
    == ["a: 6/0, 0.77", "b: 1/0, 0.50", "x z | y: 1/0, 0.58", "2 unexplained"]
  expect shown_leads(evidence.leads_by(name => -Int(name[0])))
    == ["a: 6/0, 0.77", "z x | y: 1/0, 0.50", "b: 1/0, 0.58", "2 unexplained"]
  expect evidence.leads_by(name => name.size) fails AmbiguousOrder { .. }
}

test "a group doesn't share a lead if it has more passes, or only some of the failures" {
  var evidence = Evidence<Text>.new(keeps_failures: true)
  evidence.record(["a", "b", "c"], :failed)
  evidence.record(["a", "b"], :failed)
  evidence.record(["c"], :failed)
  evidence.record(["b"], :passed)
  expect shown_leads(evidence.leads()) == ["a: 2/0, 0.82", "c: 1/0, 1.00", "0 unexplained"]
}

test "there are no leads until a part has been in a failure" {
  var evidence = Evidence<Text>.new(keeps_failures: true)
  expect shown_leads(evidence.leads()) == ["0 unexplained"]
  evidence.record(["a"], :passed)
  expect shown_leads(evidence.leads()) == ["0 unexplained"]
  evidence.record([], :failed, times: 3)
  expect shown_leads(evidence.leads()) == ["3 unexplained"]
}

test "leads are exact for the largest counts" {
  var evidence = Evidence<Text>.new(keeps_failures: true)
  evidence.record(["a"], :failed, times: (1 << 62) - 1)
  evidence.record(["b"], :failed, times: 1 << 62)
  expected: List<Text> = ["b: {1 << 62}/0, 0.71", "a: {(1 << 62) - 1}/0, 1.00", "0 unexplained"]
  expect shown_leads(evidence.leads()) == expected
  expect evidence.record(["c"], :failed) fails TooManyRuns {}
  expect shown_leads(evidence.leads()) == expected
}

test "leads are refused once a failure hasn't been kept, and a bad key even before" {
  var evidence = Evidence<Text>.new()
  evidence.record(["a", "b"], :passed)
  expect shown_leads(evidence.leads()) == ["0 unexplained"]
  expect evidence.leads_by(name => name.size) fails AmbiguousOrder { .. }

  evidence.record([], :failed)
  expect evidence.leads() fails FailuresNotKept { count: 1 }
  expect evidence.leads_by(name => name.size) fails FailuresNotKept { count: 1 }
}

fn expect_model(runs: [Run], order: [model.Part]) {
  evidence = evidence_of(runs, keeps_failures: true)
  expect evidence.leads() == model.leads(runs)

  answer = evidence.leads_by(part => order.find(part) else panic("all are listed"))
  expect answer == model.leads(runs, order)

  // Every failure is counted once, and only one with no parts goes unexplained.
  expect answer.leads.sum(lead => Int(lead.explains())) + answer.unexplained
    == evidence.total.failed
  expect answer.unexplained == model.total(runs.filter(run => run.parts.is_empty())).failed
}

test "leads agree with the model" (runs: List<SmallRun>, seed: u64) {
  var rng = random.new(seed), order = copy all_parts
  rng.shuffle(edit order)
  expect_model(runs, order)
}

// Generated runs tend to have most of the parts, so that one lead explains nearly everything.
test "leads agree with the model where runs are sparse, and ties are common" (seed: u64) {
  var rng = random.new(seed), order = copy all_parts
  rng.shuffle(edit order)
  runs = List.filled_by(rng.below(10), _ => Run {
    parts: all_parts.filter(_ => rng.below(3) == 0),
    outcome: if rng.below(4) == 0 { :passed } else { :failed },
    times: 1 + rng.below(2),
  })

  expect_model(runs, order)
}
