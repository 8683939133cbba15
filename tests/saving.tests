import bytes { Bytes }
import json { Json }
import ochiai { Evidence, Tally }
import ./model { Part, Run, evidence_of }

test "evidence is saved as its total and its groups" {
  var evidence = Evidence<Text>.new()
  evidence.record(["a", "b", "c"], :failed)
  evidence.record(["b"], :passed, times: 2)

  saved = `{"total":{"failed":1,"passed":2},"groups":[`
    + `{"parts":["a","c"],"tally":{"failed":1,"passed":0}},`
    + `{"parts":["b"],"tally":{"failed":1,"passed":2}}]}`
  expect json.encode(evidence) == saved
  expect json.decode<Evidence<Text>>(saved).ranking() == evidence.ranking()
}

test "the largest count reads back" {
  var evidence = Evidence<Text>.new()
  evidence.record(["a"], :failed, times: Int.max_value())
  loaded = json.decode<Evidence<Text>>(json.encode(evidence))
  expect loaded.tally_of("a") == Tally { failed: Int.max_value() }
}

test "saved evidence with impossible counts or a repeated part is refused" {
  groups = each(
    `{"parts":["a"],"tally":{"failed":3,"passed":0}}`,
    `{"parts":["a"],"tally":{"failed":0,"passed":2}}`,
    `{"parts":["a"],"tally":{"failed":0,"passed":0}}`,
    `{"parts":["a"],"tally":{"failed":-1,"passed":1}}`,
    `{"parts":["a","a"],"tally":{"failed":1,"passed":0}}`,
    `{"parts":["a"],"tally":{"failed":1,"passed":0}},{"parts":["a"],"tally":{"failed":2,"passed":0}}`,
  )
  saved = `{"total":{"failed":2,"passed":1},"groups":[` + groups + `]}`
  expect json.decode<Evidence<Text>>(saved) fails json.Error { .. }
}

test "a saved total of too many runs is refused" {
  saved = `{"total":{"failed":9223372036854775807,"passed":1},"groups":[]}`
  expect json.decode<Evidence<Text>>(saved) fails json.Error { .. }
}

test "evidence that's read back can be added to" (first: List<Run>, second: List<Run>, last: Run) {
  var evidence = json.decode<Evidence<Part>>(json.encode(evidence_of(first)))
  evidence.record(last.parts, last.outcome, last.times)
  sent = bytes.encode(evidence_of(second))
  evidence.merge(bytes.try_decode<Evidence<Part>>(sent) else panic("it was just written"))
  expect evidence.ranking() == model.ranking(first + second + [last])
}
