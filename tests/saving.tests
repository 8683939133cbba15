import bytes { Bytes }
import codec
import json { Json }
import ochiai { Evidence, Tally }
import ./model { Part, SmallRun, evidence_of }

test "evidence is saved as its total and its groups" {
  var evidence = Evidence<Text>.new()
  evidence.record(["a", "b", "c"], :failed)
  evidence.record(["b"], :passed, times: 2)

  saved = `{"total":{"failed":1,"passed":2},"groups":[`
    + `{"parts":["a","c"],"tally":{"failed":1,"passed":0}},`
    + `{"parts":["b"],"tally":{"failed":1,"passed":2}}]}`
  expect json.encode(evidence) == saved
  expect json.decode<Evidence<Text>>(saved).ranking() == evidence.ranking()

  // Another process may have an older build, so these bytes mustn't change.
  sent = bytes.encode(evidence)
  expect codec.hex(sent)
    == "8206642d96a202997d18fc82182fa5e60100624161416382182fa5e6010261416282182fa5e60102"
  expect bytes.try_decode<Evidence<Text>>(sent) is some(loaded)
    and loaded.ranking() == evidence.ranking()
}

test "the largest count reads back" {
  var evidence = Evidence<Text>.new()
  evidence.record(["a"], :failed, times: Int.max_value())
  loaded = json.decode<Evidence<Text>>(json.encode(evidence))
  expect loaded.tally_of("a") == Tally { failed: Int.max_value() }
}

test "saved evidence with impossible counts or a repeated part is refused" {
  groups = each(
    `{"parts":["a"],"tally":{"failed":3,"passed":0}}`,
    `{"parts":["a"],"tally":{"failed":0,"passed":2}}`,
    `{"parts":["a"],"tally":{"failed":0,"passed":0}}`,
    `{"parts":["a"],"tally":{"failed":-1,"passed":1}}`,
    `{"parts":["a","a"],"tally":{"failed":1,"passed":0}}`,
    `{"parts":["a"],"tally":{"failed":1,"passed":0}},{"parts":["a"],"tally":{"failed":2,"passed":0}}`,
  )
  saved = `{"total":{"failed":2,"passed":1},"groups":[` + groups + `]}`
  expect json.decode<Evidence<Text>>(saved) fails json.Error { .. }
}

test "a count that's missing or misspelt is refused, and isn't read as 0" {
  (tally, missing) = each(
    (`{"fail":3,"passed":1}`, "failed"),
    (`{"passed":1}`, "failed"),
    (`{"failed":3,"pass":1}`, "passed"),
    (`{"failed":3}`, "passed"),
  )

  in_total = `{"total":` + tally + `,"groups":[]}`
  expect json.decode<Evidence<Text>>(in_total) fails json.Error { path: "total.{missing}", .. }

  in_group = `{"total":{"failed":3,"passed":1},"groups":[{"parts":["a"],"tally":` + tally + `}]}`
  expect json.decode<Evidence<Text>>(in_group) fails json.Error {
    path: "groups[0].tally.{missing}",
    ..,
  }
}

// What some other writer might send.
data Batch<Counts> { total: Counts, groups: List<Counts> = [] }
Batch<Counts: Bytes<For>> is Bytes
data BothCounts is Bytes { failed: Int, passed: Int }
data OnlyPassed is Bytes { passed: Int }

test "a count that's missing from bytes is refused too" {
  whole = bytes.encode(Batch { total: BothCounts { failed: 3, passed: 1 } })
  expect bytes.try_decode<Evidence<Text>>(whole)?.total == Tally { failed: 3, passed: 1 }

  partial = bytes.encode(Batch { total: OnlyPassed { passed: 1 } })
  expect bytes.try_decode<Evidence<Text>>(partial) is none
}

test "a saved total of too many runs is refused" {
  saved = `{"total":{"failed":9223372036854775807,"passed":1},"groups":[]}`
  expect json.decode<Evidence<Text>>(saved) fails json.Error { .. }
}

test "evidence that's read back can be added to" (
  first: List<SmallRun>,
  second: List<SmallRun>,
  last: SmallRun,
) {
  var evidence = json.decode<Evidence<Part>>(json.encode(evidence_of(first)))
  evidence.record(last.parts, last.outcome, last.times)
  sent = bytes.encode(evidence_of(second))
  evidence.merge(bytes.try_decode<Evidence<Part>>(sent) else panic("it was just written"))
  expect evidence.ranking() == model.ranking(first + second + [last])
}
