import bytes
import codec
import json
import ochiai { Evidence, FailuresNotKept }
import ./batches { Entry, entries_of, entry, failure_entries, load, via_bytes, via_json }
import ./cases {
  shown, shown_leads, two_faults, two_faults_leads, two_faults_ranking, two_faults_without_cache,
}

test "each different failure is saved once, after the groups" {
  var evidence = Evidence<Text>.new(keeps_failures: true), batch = Evidence<Text>.new(true)
  evidence.record(["a", "b"], :failed)
  evidence.record(["b", "a", "b"], :failed)
  evidence.record(["a", "b"], :passed)
  batch.record(["b", "a"], :failed, times: 3)
  evidence.merge(batch)

  saved = `{"total":{"failed":5,"passed":1},`
    + `"groups":[{"parts":["a","b"],"tally":{"failed":5,"passed":1}},`
    + `{"parts":[],"tally":{"failed":0,"passed":0}},`  // The divider.
    + `{"parts":[],"tally":{"failed":0,"passed":0}},`  // The failures that weren't kept.
    + `{"parts":["a","b"],"tally":{"failed":5,"passed":0}}]}`
  expect json.encode(evidence) == saved

  sent = bytes.encode(evidence)
  expect codec.hex(sent)
    == "8206642d96a402997d18fc82182fa5e60501624161416282182fa5e6000060"
      + "82182fa5e600006082182fa5e60500624161416282182fa5e60501"
  for size in 0..sent.size {
    expect bytes.try_decode<Evidence<Text>>(sent[..size]) is none
  }
}

test "evidence that's merged with itself has each failure twice, and still saves it once" {
  var evidence = Evidence<Text>.new(keeps_failures: true)
  evidence.record(["a", "b"], :failed, times: 3)
  evidence.record(["c"], :failed)
  evidence.record(["b"], :passed)
  evidence.merge(evidence)

  expect shown_leads(evidence.leads()) == ["a: 6/0, 0.87", "c: 2/0, 1.00", "0 unexplained"]
  expect shown(evidence.ranking_without(["a"]))
    == ["c: 2/0 of 2, 1.00", "a: 0/0 of 2, 0.00", "b: 0/2 of 2, 0.00"]
  expect entries_of(evidence)
    == [entry(["a"], 6, 0), entry(["b"], 6, 2), entry(["c"], 2, 0)]
      + failure_entries(not_kept: 0, kept: [entry(["a", "b"], 6, 0), entry(["c"], 2, 0)])
}

test "groups and failures are saved in the order that they arrived, which changes no answer" {
  arrivals: List<Text> = each(["a", "b"], ["b", "a"])
  var evidence = Evidence<Text>.new(keeps_failures: true)
  for part in arrivals { evidence.record([part], :failed) }

  in_order = arrivals.map(part => entry([part], 1, 0))
  expect entries_of(evidence) == in_order + failure_entries(not_kept: 0, kept: in_order)
  for loaded in [via_json(evidence), via_bytes(evidence)] {
    expect shown_leads(loaded.leads()) == ["a: 1/0, 0.71", "b: 1/0, 1.00", "0 unexplained"]
  }
}

test "evidence with no runs loads as the kind that it was" {
  evidence = Evidence<Text>.new(keeps_failures: each(false, true))
  expect via_json(evidence).keeps_failures == evidence.keeps_failures
  expect via_bytes(evidence).keeps_failures == evidence.keeps_failures
}

test "batches of both kinds give the same answers, in any order" {
  var passes = Evidence<Text>.new()
  passes.record(["main", "parse"], :passed, times: 2)
  passes.record(["main", "render"], :passed, times: 4)
  var first = Evidence<Text>.new(keeps_failures: true), second = copy first
  first.record(["main", "parse", "cache"], :failed, times: 6)
  second.record(["main", "render", "font"], :failed, times: 2)

  batches = [passes, via_json(first), via_bytes(second)]
  var keeping = Evidence<Text>.new(keeps_failures: true), plain = Evidence<Text>.new()
  for at in each([0, 1, 2], [0, 2, 1], [1, 0, 2], [1, 2, 0], [2, 0, 1], [2, 1, 0]) {
    keeping.merge(batches[at])
    plain.merge(batches[at])
  }

  expect shown(keeping.ranking()) == two_faults_ranking
  expect shown(keeping.ranking_without(["cache"])) == two_faults_without_cache
  expect shown_leads(keeping.leads()) == two_faults_leads

  expect shown(plain.ranking()) == two_faults_ranking
  expect plain.ranking_without(["cache"]) fails FailuresNotKept { count: 8 }
  expect plain.leads() fails FailuresNotKept { count: 8 }
}

test "an older batch still loads, and its failures stay not kept" {
  older = `{"total":{"failed":3,"passed":1},`
    + `"groups":[{"parts":["font"],"tally":{"failed":3,"passed":1}}]}`
  var merged = two_faults()
  merged.merge(json.decode<Evidence<Text>>(older))

  for evidence in [merged, via_json(merged), via_bytes(merged)] {
    expect shown(evidence.ranking()).has("font: 5/1 of 11, 0.62")
    expect evidence.keeps_failures
    expect evidence.ranking_without(["font"]) fails FailuresNotKept { count: 3 }
    expect evidence.leads() fails FailuresNotKept { count: 3 }
  }
}

fn altered_two_faults(from: Str, to: Str) -> Text {
  saved = json.encode(two_faults())
  expect saved.count(from) == 1
  saved.replace(from, to)
}

const divider = `{"parts":[],"tally":{"failed":0,"passed":0}},`
const font_failure = `{"parts":["main","render","font"],"tally":{"failed":2,"passed":0}}`

test "a kept failure that disagrees with the counts, or lacks a count, is refused" {
  (from, to) = each(
    (`"failed":2`, `"failed":3`),
    (`"failed":2`, `"failed":1`),
    (`"failed":2`, `"failed":9223372036854775807`),
    (`"failed":2`, `"failed":-2`),
    (`"failed":2`, `"fail":2`),
    (`"passed":0`, `"passed":1`),
    (`,"font"`, ""),
    (`"font"`, `"font","cache"`),
    (`"font"`, `"font","nowhere"`),
  )
  saved = altered_two_faults(font_failure, font_failure.replace(from, to))
  expect json.decode<Evidence<Text>>(saved) fails json.Error { .. }
}

test "a wrong or missing count of the failures that weren't kept is refused" {
  not_kept = each(
    "",
    `{"parts":[],"tally":{"failed":1,"passed":0}},`,
    `{"parts":[],"tally":{"failed":0,"passed":1}},`,
    `{"parts":["font"],"tally":{"failed":0,"passed":0}},`,
  )
  saved = altered_two_faults(divider + divider, divider + not_kept)
  expect json.decode<Evidence<Text>>(saved) fails json.Error { .. }

  only_divider = `{"total":{"failed":0,"passed":0},"groups":[` + divider.trim_suffix(",") + `]}`
  expect json.decode<Evidence<Text>>(only_divider) fails json.Error { .. }
}

test "a saved failure is read as `record` would take it" {
  saved = altered_two_faults(
    font_failure,
    `{"parts":["font","main","render","font"],"tally":{"failed":1,"passed":0}},`
      + `{"parts":["cache"],"tally":{"failed":0,"passed":0}},`
      + `{"parts":["main","render","font"],"tally":{"failed":1,"passed":0}}`,
  )
  expect json.encode(json.decode<Evidence<Text>>(saved)) == json.encode(two_faults())
}

test "a failure that happened 0 times still has to be of whole groups" {
  (parts, is_valid): (List<Text>, Bool) = each((["a", "b"], true), (["a"], false), (["z"], false))
  kept: List<Entry> = [entry(["a", "b"], 2, 0), entry(parts, 0, 0)]
  loaded = load(2, 0, [entry(["a", "b"], 2, 0)] + failure_entries(not_kept: 0, kept: kept))
  expect (loaded is not none) == is_valid
}

// One group, of a, b and c, was in `failed` of 5 failures. One run is kept, which failed twice.
fn loads(parts: List<Text>, failed: Int) -> Bool {
  group = entry(["a", "b", "c"], failed, 1)
  load(5, 1, [group] + failure_entries(not_kept: 3, kept: [entry(parts, 2, 0)])) is not none
}

test "a group may have been in any of the failures that weren't kept, but in no others" {
  failed = each(0..=5)
  expect loads(["c", "a", "b"], failed) == (failed >= 2)
  expect loads([], failed) == (failed <= 3)
}

test "a kept failure with only some of a group is refused, even if the counts could be right" {
  parts: List<Text> = each(["a"], ["b"], ["a", "b"], ["b", "c"], ["a", "b", "b"], ["a", "a", "a"])
  expect not loads(parts, 2)
}
