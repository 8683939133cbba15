import bytes { Bytes }
import codec
import json { Json }
import ochiai { Count, Evidence, Outcome, Tally, TooManyRuns }
import random
import ./batches { Counts, via_bytes, via_json }
import ./cases { shown, shown_leads }
import ./model { Part, SmallRun, evidence_of }

test "evidence is saved as its total and its groups" {
  var evidence = Evidence<Text>.new()
  evidence.record(["a", "b", "c"], :failed)
  evidence.record(["b"], :passed, times: 2)

  saved = `{"total":{"failed":1,"passed":2},"groups":[`
    + `{"parts":["a","c"],"tally":{"failed":1,"passed":0}},`
    + `{"parts":["b"],"tally":{"failed":1,"passed":2}}]}`
  expect json.encode(evidence) == saved
  expect json.decode<Evidence<Text>>(saved).ranking() == evidence.ranking()

  // Another process may have an older build, so these bytes mustn't change.
  sent = bytes.encode(evidence)
  expect codec.hex(sent)
    == "8206642d96a202997d18fc82182fa5e60100624161416382182fa5e6010261416282182fa5e60102"
  expect bytes.try_decode<Evidence<Text>>(sent) is some(loaded)
    and loaded.ranking() == evidence.ranking()
}

test "the largest count reads back" {
  var evidence = Evidence<Text>.new()
  evidence.record(["a"], :failed, times: Int.max_value())
  loaded = via_json(evidence)
  expect loaded.tally_of("a") == Tally { failed: Int.max_value() }
}

test "saved evidence with impossible counts or a repeated part is refused" {
  groups = each(
    `{"parts":["a"],"tally":{"failed":3,"passed":0}}`,
    `{"parts":["a"],"tally":{"failed":0,"passed":2}}`,
    `{"parts":["a"],"tally":{"failed":0,"passed":0}}`,
    `{"parts":["a"],"tally":{"failed":-1,"passed":1}}`,
    `{"parts":["a","a"],"tally":{"failed":1,"passed":0}}`,
    `{"parts":["a"],"tally":{"failed":1,"passed":0}},{"parts":["a"],"tally":{"failed":2,"passed":0}}`,
  )
  saved = `{"total":{"failed":2,"passed":1},"groups":[` + groups + `]}`
  expect json.decode<Evidence<Text>>(saved) fails json.Error { .. }
}

test "a count that's missing or misspelt is refused, and isn't read as 0" {
  (tally, missing) = each(
    (`{"fail":3,"passed":1}`, "failed"),
    (`{"passed":1}`, "failed"),
    (`{"failed":3,"pass":1}`, "passed"),
    (`{"failed":3}`, "passed"),
  )

  in_total = `{"total":` + tally + `,"groups":[]}`
  expect json.decode<Evidence<Text>>(in_total) fails json.Error { path: "total.{missing}", .. }

  in_group = `{"total":{"failed":3,"passed":1},"groups":[{"parts":["a"],"tally":` + tally + `}]}`
  expect json.decode<Evidence<Text>>(in_group) fails json.Error {
    path: "groups[0].tally.{missing}",
    ..,
  }
}

test "a field that the package doesn't know is skipped" {
  saved = `{"host":"ci-3","total":{"failed":1,"passed":0,"skipped":4},"groups":[]}`
  expect json.decode<Evidence<Text>>(saved).total == Tally { failed: 1 }
}

// A batch with no groups, whose total may lack a count.
data OnlyTotal<Total> { total: Total, groups: List<Total> = [] }
OnlyTotal<Total: Bytes<For>> is Bytes
data OnlyPassed is Bytes { passed: Int }

test "a count that's missing from bytes is refused too" {
  whole = bytes.encode(OnlyTotal { total: Counts { failed: 3, passed: 1 } })
  expect bytes.try_decode<Evidence<Text>>(whole)?.total == Tally { failed: 3, passed: 1 }

  partial = bytes.encode(OnlyTotal { total: OnlyPassed { passed: 1 } })
  expect bytes.try_decode<Evidence<Text>>(partial) is none
}

test "a batch that was cut short is refused, and isn't read as a smaller one" {
  var evidence = Evidence<Text>.new()
  evidence.record(["a", "b", "c"], :failed)
  evidence.record(["b"], :passed, times: 300)

  (saved, sent) = (json.encode(evidence), bytes.encode(evidence))
  for size in 0..saved.size {
    expect json.try_decode<Evidence<Text>>(saved[..size]) is none
  }

  for size in 0..sent.size {
    expect bytes.try_decode<Evidence<Text>>(sent[..size]) is none
  }
}

test "a saved total of too many runs is refused" {
  saved = `{"total":{"failed":9223372036854775807,"passed":1},"groups":[]}`
  expect json.decode<Evidence<Text>>(saved) fails json.Error { .. }
}

test "evidence that's read back can be added to" (
  first: List<SmallRun>,
  second: List<SmallRun>,
  last: SmallRun,
) {
  var evidence = via_json(evidence_of(first))
  evidence.record(last.parts, last.outcome, last.times)
  evidence.merge(via_bytes(evidence_of(second)))
  expect evidence.ranking() == model.ranking(first + second + [last])
}

// The proofs stop at `stand_in` and `from_stand_in`, so this makes the calls that a user would.
fn expect_reads_back<P: Key + Copy + Owned + Json + Bytes<bytes.Anywhere>>(
  evidence: Evidence<P>,
  parts: [P],
) {
  for loaded in [via_json(evidence), via_bytes(evidence)] {
    expect loaded.total == evidence.total and loaded.keeps_failures == evidence.keeps_failures
    if evidence.keeps_failures {
      expect loaded.leads_by(part => parts.find(part) else panic("all are listed"))
        == evidence.leads_by(part => parts.find(part) else panic("all are listed"))
    }

    for a in parts {
      expect loaded.tally_of(a) == evidence.tally_of(a)
      expect parts.all(b => loaded.separates(a, b) == evidence.separates(a, b))
    }
  }
}

// Each run picks its parts by their positions in `parts`, so that runs overlap.
data Picked { positions: List<Size>, outcome: Outcome, times: Count }

fn expect_any_runs_read_back<P: Key + Copy + Owned + Json + Bytes<bytes.Anywhere>>(
  parts: [P],
  runs: [Picked],
) {
  if parts.is_empty() { return }
  for keeps_failures in [false, true] {
    var evidence = Evidence<P>.new(keeps_failures)
    for run in runs {
      // Runs that don't fit leave evidence that has to read back too.
      evidence.record(
        run.positions.map(at => parts[at % parts.size]),
        run.outcome,
        run.times,
      ) catch TooManyRuns(_) {}
    }

    expect_reads_back(evidence, parts)
  }
}

test "any text reads back, with any counts" (parts: List<Text>, runs: List<Picked>) {
  expect_any_runs_read_back(parts, runs)
}

test "any number reads back, with any counts" (parts: List<Int>, runs: List<Picked>) {
  expect_any_runs_read_back(parts, runs)
}

type Suspect = cache | flag(Text) | line(Text, u32) | input(List<u8>, Int?)
Suspect is Json, Bytes

test "a part of the user's own type reads back" (parts: List<Suspect>, runs: List<Picked>) {
  expect_any_runs_read_back(parts, runs)
}

type Tree = leaf(Int) | node(List<Tree>)
Tree is Json

test "a part whose type contains itself reads back" {
  var evidence = Evidence<Tree>.new(keeps_failures: true)
  evidence.record([:leaf(1), :node([:leaf(2), :node([])])], :failed, times: 3)
  evidence.record([:leaf(1)], :passed)

  loaded = json.decode<Evidence<Tree>>(json.encode_deep(evidence))
  expect shown(loaded.ranking_by(tree => "{tree}"))
    == ["node([leaf(2), node([])]): 3/0 of 3, 1.00", "leaf(1): 3/1 of 3, 0.87"]
  expect shown_leads(loaded.leads_by(tree => "{tree}"))
    == ["node([leaf(2), node([])]): 3/0, 1.00", "0 unexplained"]
}

test "hundreds of groups read back" {
  var rng = random.new(each(1, 2, 3)), evidence = Evidence<Text>.new()
  parts = List.filled_by(600, number => "line {number}")
  for number in 0..9 {
    outcome: Outcome = if number % 3 == 0 { :failed } else { :passed }
    evidence.record(parts.filter(_ => rng.below(2) == 0), outcome, times: 1 + rng.below(1 << 56))
  }

  expect evidence.ranking() is some(groups) and groups.size > 256
  expect_reads_back(evidence, parts)
}
