import json
import ochiai { Evidence, FailuresNotKept, NameClash, Tally, TooManyRuns }
import random
import ./batches { via_bytes, via_json }
import ./cases { shown, shown_leads, two_faults }
import ./model { Part, Run, SmallRun, all_parts, evidence_of }

fn without_folder(path: Text) -> Text { path.cut('/').1 else path }

fn last_name(path: Text) -> Text { path.cut_last('/').1 else path }

fn first_worker() -> Evidence<Text> {
  var batch = Evidence<Text>.new(keeps_failures: true)
  batch.record(["w1/parse", "w1/cache"], :failed, times: 2)
  batch.record(["w1/parse"], :passed)
  batch
}

fn second_worker() -> Evidence<Text> {
  var batch = Evidence<Text>.new(keeps_failures: true)
  batch.record(["w2/parse", "w2/cache"], :failed)
  batch.record(["w2/parse", "w2/render"], :passed, times: 3)
  batch
}

test "workers' batches add up once each has dropped its folder" {
  first = first_worker()
  var evidence = first.renamed(without_folder)
  evidence.merge(second_worker().renamed(without_folder))

  expect shown(evidence.ranking())
    == ["cache: 3/0 of 3, 1.00", "parse: 3/4 of 3, 0.65", "render: 0/3 of 3, 0.00"]
  expect shown_leads(evidence.leads()) == ["cache: 3/0, 1.00", "0 unexplained"]
  expect shown(first.ranking()) == ["w1/cache: 2/0 of 2, 1.00", "w1/parse: 2/1 of 2, 0.82"]
}

test "README.md's example with two workers prints what it says" {
  var evidence = Evidence<Text>.new(keeps_failures: true)
  for batch in [first_worker(), second_worker()] {
    evidence.merge(batch.renamed(path => Text(path.cut('/').1 else path)))
  }

  ranking = evidence.ranking() else panic("a run failed")
  expect ranking.map(group => group.parts[0]).join(", ") == "cache, parse, render"
  expect evidence.leads().leads
      .map(lead => "{lead.groups[0].parts.join(", ")} explains {lead.explains()} failures")
    == ["cache explains 3 failures"]
}

test "a line can move to another's old number, and an old number means nothing" {
  var lines = Evidence<Int>.new(keeps_failures: true)
  lines.record([10, 11, 12], :failed, times: 2)
  lines.record([10, 13], :passed, times: 2)

  moved = lines.renamed(line => if line > 10 { line + 1 } else { line })
  expect shown(moved.ranking())
    == ["12 13: 2/0 of 2, 1.00", "10: 2/2 of 2, 0.71", "14: 0/2 of 2, 0.00"]
  expect moved.tally_of(11) == Tally {}
}

test "ties and groups follow the order of the new names" {
  var evidence = Evidence<Text>.new(keeps_failures: true)
  evidence.record(["a"], :failed)
  evidence.record(["b"], :failed)
  evidence.record(["c", "d"], :passed)

  changes = Map<Text, Text>.of_pairs([("a", "z"), ("c", "y")])
  renamed = evidence.renamed(name => changes.get(name) else name)
  expect shown(renamed.ranking())
    == ["b: 1/0 of 2, 0.71", "z: 1/0 of 2, 0.71", "d y: 0/1 of 2, 0.00"]
  expect shown_leads(renamed.leads()) == ["b: 1/0, 0.71", "z: 1/0, 1.00", "0 unexplained"]
}

test "the new parts can be of another type, and the rule only sees parts that were in a run" {
  var evidence = Evidence<Text>.new(keeps_failures: true)
  evidence.record(["9", "10"], :failed)
  evidence.record(["never ran"], :failed, times: 0)
  expect shown(evidence.ranking()) == ["10 9: 1/0 of 1, 1.00"]

  numbers: Evidence<Int> = evidence.renamed(name => name.to_int() else panic("it's a number"))
  expect shown(numbers.ranking()) == ["9 10: 1/0 of 1, 1.00"]
}

test "kept failures follow the new names, through saving and further runs" {
  renamed = two_faults().renamed(name => name.upper_ascii())
  var evidence = each(renamed, via_json(renamed), via_bytes(renamed))

  expect shown_leads(evidence.leads()) == ["CACHE: 6/0, 0.87", "FONT: 2/0, 1.00", "0 unexplained"]
  expect shown(evidence.ranking_without(["CACHE"]))[0] == "FONT: 2/0 of 2, 1.00"
  expect shown(evidence.ranking_without(["cache"]))[0] == "CACHE: 6/0 of 8, 0.87"

  evidence.record(["CACHE", "MAIN", "PARSE"], :failed)
  expect shown_leads(evidence.leads()) == ["CACHE: 7/0, 0.88", "FONT: 2/0, 1.00", "0 unexplained"]
  expect json.encode(evidence).ends_with(
    `{"parts":[],"tally":{"failed":0,"passed":0}},`  // None weren't kept.
      + `{"parts":["MAIN","PARSE","CACHE"],"tally":{"failed":7,"passed":0}},`
      + `{"parts":["MAIN","RENDER","FONT"],"tally":{"failed":2,"passed":0}}]}`
  )
}

test "the kind stays the same, and so do the failures that weren't kept" {
  var plain = Evidence<Text>.new(), keeping = Evidence<Text>.new(keeps_failures: true)
  plain.record(["a"], :failed, times: 3)
  keeping.merge(plain)

  keeps_failures = each(false, true)
  renamed = (if keeps_failures { keeping } else { plain }).renamed(_ => Text("b"))
  expect shown(renamed.ranking()) == ["b: 3/0 of 3, 1.00"]
  expect renamed.keeps_failures == keeps_failures
  expect renamed.leads() fails FailuresNotKept { count: 3 }
}

test "full evidence is renamed exactly, and stays full" {
  most = Int.max_value() - 2
  var evidence = Evidence<Text>.new(keeps_failures: true)
  evidence.record(["a"], :failed, times: most)
  evidence.record([], :failed, times: 2)

  var renamed = evidence.renamed(_ => Text("b"))
  expect shown_leads(renamed.leads()) == ["b: {most}/0, 1.00", "2 unexplained"]
  expect renamed.record(["b"], each(:passed, :failed)) fails TooManyRuns {}
}

test "evidence with no runs is renamed to evidence with no runs" {
  renamed = Evidence<Text>.new(keeps_failures: true).renamed(without_folder)
  expect renamed.total == Tally {} and renamed.ranking() is none
}

test "parts that were in the same runs can share a name, and each run counts once for it" {
  var evidence = Evidence<Text>.new(keeps_failures: true)
  evidence.record(["old/cache", "parse", "new/cache"], :failed, times: 2)
  evidence.record(["parse"], :passed)

  renamed = evidence.renamed(without_folder)
  expect shown(renamed.ranking()) == ["cache: 2/0 of 2, 1.00", "parse: 2/1 of 2, 0.82"]
  expect shown_leads(renamed.leads()) == ["cache: 2/0, 1.00", "0 unexplained"]
}

test "parts that a run separates can't share a name, so batches are renamed before they're merged" {
  var merged = first_worker()
  merged.merge(second_worker())
  expect merged.renamed(without_folder) fails NameClash { a: "w1/parse", b: "w2/parse" }
  expect "{NameClash { a: 1, b: 2 }}"
    == "the rule gives one name to two parts that weren't in the same runs"
}

test "a rule is only checked within a batch, so it can join parts of different batches" {
  var first = Evidence<Text>.new(keeps_failures: true), second = copy first
  first.record(["w1/db/util"], :failed)
  second.record(["w2/net/util"], :passed, times: 8)

  var evidence = first.renamed(last_name)
  evidence.merge(second.renamed(last_name))
  expect shown(evidence.ranking()) == ["util: 1/8 of 1, 0.33"]

  first.merge(second)
  expect first.renamed(last_name) fails NameClash { a: "w1/db/util", b: "w2/net/util" }
}

// Joining a and b should give 2 passes in the first, and 3 in the second.
test "a clash is refused because different runs can leave the same evidence" {
  var overlapping = Evidence<Text>.new(true), apart = Evidence<Text>.new(true)
  overlapping.record(["a", "b"], :passed)
  overlapping.record(["a"], :passed)
  overlapping.record([], :passed)
  apart.record(["a"], :passed, times: 2)
  apart.record(["b"], :passed)

  expect json.encode(overlapping) == json.encode(apart)
  expect each(overlapping, apart).renamed(_ => 0) fails NameClash { a: "a", b: "b" }
}

fn expect_evidence_of(runs: [Run], evidence: Evidence<Part>) {
  model.expect_counts_of(runs, evidence)
  expect evidence.ranking() == model.ranking(runs)

  if not evidence.keeps_failures {
    expect evidence.failures_not_kept() == evidence.total.failed
    return
  }

  expect evidence.leads() == model.leads(runs)
  for part in all_parts {
    expect evidence.ranking_without([part]) == model.ranking_without(runs, [part])
  }
}

// Renames evidence of these runs, and then uses it like any other, with some `later` runs.
fn expect_model(runs: [Run], keeps_failures: Bool, names: [Part], later: [Run]) {
  original = evidence_of(runs, keeps_failures)
  var renamed = original.renamed(part => names[part]) catch clash {
    expect model.is_clash(runs, part => names[part], clash.a, clash.b)
    return
  }

  expected = model.renamed(runs, part => names[part])
  for a in all_parts {
    for b in all_parts { expect not model.is_clash(runs, part => names[part], a, b) }
  }

  expect renamed.keeps_failures == keeps_failures
  expect_evidence_of(expected, renamed)
  expect_evidence_of(expected, via_json(renamed))

  var receiver = evidence_of(later, keeps_failures)
  receiver.merge(renamed)
  expect_evidence_of(later + expected, receiver)

  for run in later { renamed.record(run.parts, run.outcome, run.times) }
  expect_evidence_of(expected + later, renamed)

  renamed.merge(original)
  expect_evidence_of(expected + later + runs, renamed)
  expect_evidence_of(runs, original)
}

test "shuffling the names agrees with the model" (
  runs: List<SmallRun>,
  keeps_failures: Bool,
  later: List<SmallRun>,
  seed: u64,
) {
  var rng = random.new(seed), names = copy all_parts
  rng.shuffle(edit names)
  expect_model(runs, keeps_failures, names, later)
}

// There are few runs, so that parts which share a name are often in one group, or in no run.
test "rules that repeat a name agree with the model" (keeps_failures: Bool, seed: u64) {
  var rng = random.new(seed), names = copy all_parts
  rng.shuffle(edit names)
  for _ in 0..2 { names[rng.below(6)] = all_parts[rng.below(6)] }
  runs = List.filled_by(4, _ => Run {
    parts: all_parts.filter(_ => rng.below(2) == 0),
    outcome: if rng.below(3) == 0 { :passed } else { :failed },
    times: rng.below(3),
  })

  for size in 1..=runs.size {
    expect_model(runs[..size], keeps_failures, names, runs[size..])
  }
}
