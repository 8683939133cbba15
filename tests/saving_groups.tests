// Batches that another program wrote, which may have split a group.
import ./batches { Entry, entry, failure_entries, load }
import ./cases { shown }

test "a batch that splits parts that it shows were in the same runs is refused" {
  split: List<Entry> = [entry(["a"], 2, 0), entry(["b"], 2, 0)]
  expect load(2, 0, split) is none
  expect load(2, 0, split + failure_entries(not_kept: 0, kept: [entry(["a", "b"], 2, 0)])) is none

  for (failed, passed) in [(2, 0), (0, 5), (2, 5)] {
    expect load(2, 5, [entry(["a"], failed, passed), entry(["b"], failed, passed)]) is none
  }
}

test "groups with the same counts load if they may have been in different runs" {
  expect load(3, 0, [entry(["a"], 2, 0), entry(["b"], 2, 0)])?.separates("a", "b") == true
  expect load(2, 5, [entry(["a"], 2, 1), entry(["b"], 2, 1)])?.separates("a", "b") == true
}

test "one group may have every run, one just the failures and one just the passes" {
  evidence = try load(2, 5, [entry(["a"], 2, 5), entry(["b"], 2, 0), entry(["c"], 0, 5)])
  expect shown(evidence.ranking())
    == ["b: 2/0 of 2, 1.00", "a: 2/5 of 2, 0.53", "c: 0/5 of 2, 0.00"]
}

test "a group with no parts splits nothing" {
  (whole, empty) = (entry(["a", "b"], 2, 0), entry([], 2, 0))
  evidence = try load(2, 0, each([whole, empty], [empty, whole], [empty, empty, whole]))
  expect shown(evidence.ranking()) == ["a b: 2/0 of 2, 1.00"]
}
