// Takes counts of every size through recording, merging, saving and ranking together.
import ochiai { Count, Evidence, FailuresNotKept, Outcome, TooManyRuns }
import ./batches { via_bytes, via_json }
import ./model { Part, Run, all_parts }

// Counts that are drawn evenly would seldom tie or meet the limit. So each test case has one large
// unit, whose multiples tie. A few more runs then make a near tie, which no float could tell apart.
type Unit = Int where 1 << 53 <= it <= 1 << 61
type Few = Int where 0 <= it <= 3

type Amount =
  | few(Few)
  | units(Few)
  | exactly(Count)
  | leaving(Few)  // As many as leave room for this many more.
  | one_too_many

type Shard = Int where 0 <= it < 3

type Step =
  | record(Shard, List<Part>, Outcome, Amount)
  | merge(Shard, Shard)
  | reload_json(Shard)
  | reload_bytes(Shard)

// Some evidence, beside the runs that it should describe.
type Tracked { evidence: Evidence<Part>, runs: List<Run>, keeps_failures: Bool, kept: Int = 0 }

fn Tracked.new(keeps_failures: Bool = false) -> Tracked {
  Tracked { evidence: Evidence.new(keeps_failures), runs: [], keeps_failures }
}

fn Tracked.times_for(self, amount: Amount, unit: Unit) -> Count {
  room = Int.max_value() - @runs.sum(run => Int(run.times))
  match amount {
    :few(count) => count
    :units(count) => count * unit
    :exactly(count) => count
    :leaving(count) => max(room - count, 0)
    :one_too_many => room.checked_add(1) else room  // No Count is too many for empty evidence.
  }
}

fn Tracked.record(edit self, run: Run) {
  if model.fit(@runs + [run]) {
    @evidence.record(run.parts, run.outcome, run.times)
    @runs.push(run)
    if @keeps_failures and run.outcome == :failed { @kept += run.times }
  } else {
    expect @evidence.record(run.parts, run.outcome, run.times) fails TooManyRuns {}
  }
}

fn Tracked.merge(edit self, other: Tracked) {
  if model.fit(@runs + other.runs) {
    @evidence.merge(other.evidence)
    @runs += other.runs
    if @keeps_failures { @kept += other.kept }
  } else {
    expect @evidence.merge(other.evidence) fails TooManyRuns {}
  }
}

fn Tracked.expect_model(self) {
  model.expect_counts_of(@runs, @evidence)
  expect @evidence.ranking() == model.ranking(@runs)
  expect @evidence.ranking_by(part => -part) == model.ranking(@runs, all_parts.reversed())
  @expect_what_is_left_and_leads()

  groups = @evidence.ranking() else return
  for a in groups {
    // The model's roundings and the package's come to at most three of these between them.
    expected = model.score(@runs, a.parts[0])
    expect (a.score() - expected).abs() <= 3.0 * F64.epsilon() * expected
  }

  @expect_comparisons(self)
}

fn Tracked.expect_what_is_left_and_leads(self) {
  expect @evidence.keeps_failures == @keeps_failures
  not_kept = model.total(@runs).failed - @kept
  if not_kept > 0 {
    expect @evidence.ranking_without([]) fails FailuresNotKept { count: not_kept }
    expect @evidence.leads() fails FailuresNotKept { count: not_kept }
    return
  }

  for part in all_parts {
    expect @evidence.ranking_without([part]) == model.ranking_without(@runs, [part])
  }

  expect @evidence.leads() == model.leads(@runs)
  expect @evidence.leads_by(part => -part) == model.leads(@runs, all_parts.reversed())
}

// Compares each group here with each in `other`.
fn Tracked.expect_comparisons(self, other: Tracked) {
  ours = @evidence.ranking() else return
  theirs = other.evidence.ranking() else return
  for a in ours {
    for b in theirs {
      is_higher = model.scores_higher_in(@runs, a.parts[0], other.runs, b.parts[0])
      expect a.outscores(b) == is_higher
      if not is_higher { expect a.score() <= b.score() }
    }
  }
}

test "counts of any size agree with the model after every step" (steps: List<Step>, unit: Unit) {
  expect_model_throughout(steps, unit, keep_failures: [false, false, false])
}

test "so do they with failures kept" (steps: List<Step>, unit: Unit) {
  expect_model_throughout(steps, unit, keep_failures: [true, true, true])
}

test "so do they with both kinds of evidence" (steps: List<Step>, unit: Unit) {
  expect_model_throughout(steps, unit, keep_failures: [true, true, false])
}

fn expect_model_throughout(steps: [Step], unit: Unit, keep_failures: [Bool; 3]) {
  var shards = keep_failures.map(keeps => Tracked.new(keeps))
  for step in steps {
    changed = match step {
      :record(into, parts, outcome, amount) => {
        times = shards[into].times_for(amount, unit)
        shards[into].record(Run { parts, outcome, times })
        into
      }
      // The source starts again, so that the model's lists don't keep doubling.
      :merge(into, source) => {
        merged = replace(edit shards[source], Tracked.new(keep_failures[source]))
        shards[into].merge(merged)
        into
      }
      :reload_json(at) => {
        shards[at].evidence = via_json(shards[at].evidence)
        at
      }
      :reload_bytes(at) => {
        shards[at].evidence = via_bytes(shards[at].evidence)
        at
      }
    }

    shards[changed].expect_model()
    for other in shards {
      shards[changed].expect_comparisons(other)
      other.expect_comparisons(shards[changed])
    }
  }
}

// Scaling every count leaves each score as it was, so this keeps all the ties of a small case.
test "a few runs settle the ties among very many" (
  many: List<model.SmallRun>,
  few: List<model.SmallRun>,
  unit: Unit,
  keeps_failures: Bool,
) {
  scale = unit / max(many.size, 1)
  var tracked = Tracked.new(keeps_failures), late = Tracked.new(keeps_failures)
  for run in many { tracked.record(Run { ..run, times: run.times * scale }) }
  tracked.expect_model()

  earlier = copy tracked
  for run in few { late.record(run) }
  tracked.merge(late)
  tracked.expect_model()

  // So few runs move each score by less than a float could show.
  tracked.expect_comparisons(earlier)
  earlier.expect_comparisons(tracked)
}
