// Batches that another program wrote, which may have split a group.
import ./batches { Entry, entry, failure_entries, load }
import ./cases { shown, shown_leads }

test "a batch that splits parts that it shows were in the same runs is refused" {
  split: List<Entry> = [entry(["a"], 2, 0), entry(["b"], 2, 0)]
  expect load(2, 0, split) is none
  expect load(2, 0, split + failure_entries(not_kept: 0, kept: [entry(["a", "b"], 2, 0)])) is none

  for (failed, passed) in [(2, 0), (0, 5), (2, 5)] {
    expect load(2, 5, [entry(["a"], failed, passed), entry(["b"], failed, passed)]) is none
  }
}

test "groups with the same counts load if they may have been in different runs" {
  expect load(3, 0, [entry(["a"], 2, 0), entry(["b"], 2, 0)])?.separates("a", "b") == true
  expect load(2, 5, [entry(["a"], 2, 1), entry(["b"], 2, 1)])?.separates("a", "b") == true
}

test "groups are taken on trust, even if the kept failures show that they had the same runs" {
  groups: List<Entry> = [entry(["a"], 2, 0), entry(["b"], 2, 0)]
  kept: List<Entry> = [entry(["a", "b"], 2, 0), entry([], 1, 0)]
  evidence = try load(3, 0, groups + failure_entries(not_kept: 0, kept: kept))
  expect shown(evidence.ranking()) == ["a: 2/0 of 3, 0.82", "b: 2/0 of 3, 0.82"]
  expect shown_leads(evidence.leads()) == ["a | b: 2/0, 0.82", "1 unexplained"]
}

test "one group may have every run, one just the failures and one just the passes" {
  evidence = try load(2, 5, [entry(["a"], 2, 5), entry(["b"], 2, 0), entry(["c"], 0, 5)])
  expect shown(evidence.ranking())
    == ["b: 2/0 of 2, 1.00", "a: 2/5 of 2, 0.53", "c: 0/5 of 2, 0.00"]
}

test "a group with no parts splits nothing" {
  (whole, empty) = (entry(["a", "b"], 2, 0), entry([], 2, 0))
  evidence = try load(2, 0, each([whole, empty], [empty, whole], [empty, empty, whole]))
  expect shown(evidence.ranking()) == ["a b: 2/0 of 2, 1.00"]
}

test "a group with no parts still has to have valid counts" {
  expect load(2, 1, [entry(["a"], 2, 0), entry([], 1, 1)]) is not none
  expect load(2, 1, [entry(["a"], 2, 0), entry([], 3, 0)]) is none
}
