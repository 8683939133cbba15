import ochiai { Evidence, Tally, TooManyRuns }
import ./model { Part, Run, SmallRun, all_parts, evidence_of }

test "parts stay together only if both batches kept them together" {
  var monday = Evidence<Text>.new(), tuesday = Evidence<Text>.new()
  monday.record(["a", "b", "c", "d"], :failed)
  tuesday.record(["a", "b", "e"], :passed)
  tuesday.record(["c"], :passed)
  monday.merge(tuesday)

  expect monday.ranking() is some(groups)
    and groups.map(group => group.parts) == [["d"], ["a", "b"], ["c"], ["e"]]
}

test "parts from different batches aren't joined by having the same counts" {
  var monday = Evidence<Text>.new(), tuesday = Evidence<Text>.new()
  monday.record(["a"], :failed)
  tuesday.record(["b"], :failed)
  monday.merge(tuesday)
  expect monday.separates("a", "b")
}

test "merging with itself doubles the counts, until they no longer fit" {
  var evidence = Evidence<Text>.new()
  evidence.record(["a", "b"], :failed)
  for _ in 0..62 { evidence.merge(evidence) }
  expect evidence.tally_of("a") == Tally { failed: 1 << 62 }

  var other = Evidence<Text>.new()
  other.record(["a", "c"], :passed, times: 1 << 62)
  before = evidence.ranking()
  expect evidence.merge(other) fails TooManyRuns {}
  expect evidence.ranking() == before and evidence.total == Tally { failed: 1 << 62 }
}

type Shard = Int where 0 <= it < 3
type Step = record(Shard, SmallRun) | merge(Shard, Shard)

test "any mix of recording and merging agrees with the model" (steps: List<Step>) {
  var shards = List.filled(3, Evidence<Part>.new()), runs = List.filled(3, List<Run>())
  for step in steps {
    match step {
      :record(into, run) => {
        shards[into].record(run.parts, run.outcome, run.times)
        runs[into].push(run)
      }
      // The source starts again, so that the model's lists don't keep doubling.
      :merge(into, source) => {
        merged = replace(edit shards[source], Evidence.new())
        shards[into].merge(merged)
        moved = replace(edit runs[source], [])
        runs[into].append(moved)
      }
    }
  }

  for at, shard in shards { expect shard.ranking() == model.ranking(runs[at]) }
}

test "batches give one ranking, whichever way they're merged" (batches: List<List<SmallRun>>) {
  var forward = Evidence<Part>.new(), backward = Evidence<Part>.new()
  for batch in batches { forward.merge(evidence_of(batch)) }
  for batch in batches {
    var front = evidence_of(batch)
    front.merge(backward)
    backward = front
  }

  expected = evidence_of(batches.flat_map(batch => copy batch)).ranking()
  expect forward.ranking() == expected and backward.ranking() == expected
}

test "more evidence never joins two groups" (earlier: List<SmallRun>, later: List<SmallRun>) {
  before = evidence_of(earlier)
  var after = copy before
  after.merge(evidence_of(later))
  for a in all_parts {
    for b in all_parts { expect after.separates(a, b) or not before.separates(a, b) }
  }
}
