# ochiai

Ranks program parts, flags or inputs by their association with failing runs, and groups those that
the evidence can't tell apart. The ranking is the same however the runs are ordered, split into
batches or merged.

Add it to a Stet project with `stet add PATH/TO/THIS/FOLDER debug/ochiai`.

```stet
import debug/ochiai { Evidence }

fn main() {
  var evidence = Evidence<Text>.new()
  evidence.record(["parse", "cache", "evict"], :failed)
  evidence.record(["parse", "render"], :passed)
  evidence.record(["parse", "cache", "evict", "render"], :failed)

  groups = evidence.ranking() else {
    Console.print("Nothing has failed.")
    return
  }

  for group in groups { Console.print("{group.score().to_fixed(2)} {group.parts.join(", ")}") }
}
```
```text
1.00 cache, evict
0.82 parse
0.50 render
```

A part's score is `its failed runs / sqrt(all failed runs * its runs)`, from 0 to 1. A high score
shows association, and doesn't prove cause. Here no run had `cache` without `evict`, so it would take
such a run to choose between them. demo/main.stet shows a factory that merges two shifts' evidence.

## Several faults

The biggest fault fills the top of the ranking, and hides the others. Evidence that keeps its failures
can set aside those that are explained, and rank what's left. Here `cache` and `font` are both faulty.

```stet
var evidence = Evidence<Text>.new(keeps_failures: true)
evidence.record(["main", "parse", "cache"], :failed, times: 6)
evidence.record(["main", "parse"], :passed, times: 2)
evidence.record(["main", "render", "font"], :failed, times: 2)
evidence.record(["main", "render"], :passed, times: 4)

ranking = evidence.ranking()                  // cache, main, parse, font, render
left = evidence.ranking_without(["cache"])    // font, render, main, cache, parse

for lead in evidence.leads().leads {
  Console.print("{lead.groups[0].parts.join(", ")} explains {lead.explains()} failures")
}
```
```text
cache explains 6 failures
font explains 2 failures
```

The first lead is the top group of the ranking. Its failures are set aside, the next lead is the top
group of what's left, and so on, until no failure left involves any part.

**A failure that's set aside may have had a second cause.** A fault that only ever failed along with
`cache` would get no lead. So once you've mended what the leads point to, record the runs again.

## New names

`renamed` returns evidence with each part under the name that your rule gives it. Here each test worker
puts its own folder in front of a file's name, so one fault would get a lead for each worker.

```stet
var first = Evidence<Text>.new(keeps_failures: true)
first.record(["w1/parse", "w1/cache"], :failed, times: 2)
first.record(["w1/parse"], :passed)

var second = Evidence<Text>.new(keeps_failures: true)
second.record(["w2/parse", "w2/cache"], :failed)
second.record(["w2/parse", "w2/render"], :passed, times: 3)

var evidence = Evidence<Text>.new(keeps_failures: true)
for batch in [first, second] {
  evidence.merge(batch.renamed(path => Text(path.cut('/').1 else path)))
}

ranking = evidence.ranking()  // cache, parse, render

for lead in evidence.leads().leads {
  Console.print("{lead.groups[0].parts.join(", ")} explains {lead.explains()} failures")
}
```
```text
cache explains 3 failures
```

**Rename each batch before you merge it.** Merged evidence doesn't say how many runs had both
`w1/parse` and `w2/parse`, so giving them one name then fails with `NameClash`. Only parts that were in
the same runs can be given one name, and they become one part.

**A rule is only checked within each batch.** If it gives one name to `w1/db/util` in one batch and
`w2/net/util` in another, it may be accepted for both, and merging then counts them as one part.

## Calls

| On an `Evidence<Part>` | What it does |
|-|-|
| `new(keeps_failures = false)` | Starts evidence with no runs. It stays that kind, which its field `keeps_failures` tells. |
| `record(parts, outcome, times = 1)` | Adds a run that `:passed` or `:failed`, or `times` such runs. A part that's listed twice counts once. |
| `merge(other)` | Adds all the runs of other evidence. Merging a batch twice counts it twice. |
| `renamed(rule)` | Returns evidence of the same kind and runs, with the parts that the rule gives, which may be of another type. The rule is called once for each part that was in a run. It fails with `NameClash`, which has the old parts `a` and `b`, if it gives one name to two that some run separates. |
| `ranking()` | Returns the groups, highest score first, or none if no run has failed. A group's parts are in `<` order, and groups that tie are in order of their first parts. |
| `ranking_by(key)` | The same, with the parts ordered by a key, as in `flag => flag.name`. It fails with `AmbiguousOrder` if the key doesn't put two parts in order. |
| `ranking_without(parts)` | The ranking with every failed run that involved any of these parts set aside, or none if no failure is left. Counts and scores are those of the runs left. The groups are those of the whole evidence, and all are listed. |
| `leads()` | Returns the `leads`, and how many failures are `unexplained`, which are those with no parts. |
| `ranking_without_by(parts, key)`, `leads_by(key)` | The same, by a key. They refuse the keys that `ranking_by` does. |
| `failures_not_kept()` | How many failed runs weren't kept. If any, the four calls above fail with `FailuresNotKept`, whose `count` is this. |
| `total`, `tally_of(part)` | How many runs `failed` and `passed`, in all or with that part. |
| `separates(a, b)` | Whether some run had one of these parts and not the other. |

A `Group` has its `parts`, their `tally` and a `score()` for display. Two very close scores can round
to one float, so `a.outscores(b)` gives the exact comparison, even between different rankings. Tallies
have no such comparison, since a score also depends on how many runs failed in all.

A `Lead` has its `groups`: the top one, and then any that tie with it exactly and were in the very same
failures left. `explains()` is the failures that it newly explains, and `passes()` and `score()` are
as they were at that step.

- **Parts** can be of any type that can be a Map's key, such as numbers, text, tuples, records and
  variants. `ranking` needs `<` too, which a record gets from `is Ordered`. For a float, record
  `x.ordered_bits()`, which `F64.from_ordered_bits` turns back. -0.0 and NaN are then parts too.
- **Counts** are exact up to 2^63 - 1 runs in all. Past that, `record` and `merge` fail with
  `TooManyRuns` and change nothing.
- **Batches from other processes** can travel as JSON or bytes: write `json.encode(evidence)`, read
  `json.decode<Evidence<Text>>(saved)`, and merge. If a part's type contains itself, write with
  `json.encode_deep`.
- **Releasing.** No type of part or key is known to stop a release. If your program has any claim of
  its own, its release proves the package's claims again for your type of part, which takes about a
  minute. If that ever fails, record your parts as Text or Ints, for which they're proved.
- **The two kinds** merge in either direction. Evidence that keeps failures takes the other's kept
  ones, and counts the rest as not kept. Evidence that doesn't keeps none, so it suits batches that
  only have passes.
- **Cost.** Unless failures are kept, memory grows only with the number of different parts. `record`
  takes time for the parts of that run, `merge` for those of `other`, and a ranking sorts all the
  parts. With a million parts, recording 2,000 runs of 10,000 parts each took 1 to 1.5 s, and
  ranking them 0.15 s (test/large.stet).
- **Keeping failures** also takes a copy of the parts of each different failed run, but nothing for
  passes or repeats. With 200 failures among such runs, and nearly a million groups, what's left took
  0.6 s and the leads 1.6 s. 5,000 leads among 100,000 parts took 0.2 s (test/large_failures.stet).
- **Renaming** takes time for each part, and for each kept failure's parts. With a million parts and
  200 such failures, it took 0.8 to 1.2 s (test/large_renaming.stet).

### The saved form

A batch has its `total` and its `groups`, each with `parts` and a `tally`. If it keeps failures, that
list goes on with a divider, the number of failures that weren't kept, and each different kept failure.
The comments here aren't part of it.

```text
{"total":{"failed":5,"passed":1},"groups":[
  {"parts":["a","b"],"tally":{"failed":5,"passed":1}},   a group
  {"parts":[],"tally":{"failed":0,"passed":0}},          the divider
  {"parts":[],"tally":{"failed":2,"passed":0}},          2 failures weren't kept
  {"parts":["a","b"],"tally":{"failed":3,"passed":0}}]}  this failure happened 3 times
```

Batches from before failures could be kept still load. If your program recorded its saved types with
that version, `stet check` asks you to vouch for this once, by accepting `Evidence:same`.

## What's proved

These rules are proved for parts that are Ints. "Where the proofs stop" says what holds for other types.

**Recording and merging**

- After any recording and merging, the counts are those of the runs, and two parts are separated
  exactly when some run had one without the other. So more evidence never joins two groups.
- Recording with `times` is the same as recording that many runs.
- `record` and `merge` fail exactly when there would be too many runs, and then change nothing. They
  never change whether the evidence keeps failures.

**Ranking**

- The same runs give the same `ranking()`, in whatever order or batches they came. `ranking_by` also
  gives the same ranking, or else refuses the key in every order.
- There's a ranking exactly when some run has failed. It has each part that was in a run, once, with
  its counts. Parts share a group exactly when no run separates them.
- Groups are in exact order of Ochiai score, for all counts, and `outscores` is exact for any two
  groups. Ties, and the parts in a group, follow your order.
- A part never comes above one that was in a failure, unless it has more failures, fewer passes or the
  same counts. Parts that were in no failure come last.
- `ranking_by` fails exactly when two parts have the same key, or keys that a NaN leaves with no order.

**What's left, and the leads**

- `ranking_without` and `leads` are refused exactly when some failure wasn't kept, and say how many
  weren't. A failure isn't kept if it was recorded in, or merged through, evidence that keeps none.
  The `_by` forms also refuse the keys that `ranking_by` does, and nothing else.
- What's left has the counts that you'd get had the runs set aside never been recorded. It has all the
  groups of the whole evidence, in exact order, and is none exactly when no failure is left.
- Each lead starts with the top group of what the earlier leads left. Its other groups, in your order,
  are just those with as many passes and the very same failures left.
- Each failed run is counted once: by the first lead that it involved, or as unexplained if it had no
  parts. Every lead explains at least one.
- With failures kept, the same runs give the same leads and the same ranking of what's left, in
  whatever order or batches they came.

**Saving**

- Any evidence that you save as JSON or bytes loads with the same total, counts, groups, kind and
  counts of kept failures. So all of the above holds for it.
- A batch that can be read is refused exactly when it breaks one of these rules. Otherwise it loads
  with just the counts, groups and failures that it lists.
  - No part is listed twice among the groups.
  - Each group has at least one run, and no more failures or passes than the total.
  - No two groups that have parts have the same counts, if their failures are none or all of the
    total's, and their passes are too. Such parts were in the same runs.
  - What follows a divider is laid out as in "The saved form", and adds up to the total's failures.
  - A kept failure has only parts that are in groups, and all of a group or none of it.
  - If there's a divider, each part's failures are its kept ones, plus at most those that weren't kept.

**Renaming**

- Renaming is refused exactly when the rule gives one name to two recorded parts that some run
  separates. The refusal names such a pair.
- Otherwise you get the counts, groups and kept failures of the same runs, as if they'd been recorded
  under the new names. So all of the above holds for renamed evidence.
- The kind, and the number of failures that weren't kept, stay the same. The original never changes.

**Panics**

- Ranking, what's left, leads, renaming, and converting to and from the saved form never panic, unless
  your key or rule does. `record` and `merge` could only panic by running out of labels (see below).
- The package's own indexes and arithmetic never go out of range.

### Where the proofs stop

- **Types.** For Text parts, what each single call does is proved too, including saving, and renaming
  to Text or Int. The rules that span several calls, such as that order and batching don't matter, are
  proved only for Ints. Nothing is proved for other types of part, such as tuples and records.
- **Keys.** The `_by` calls are proved for Int parts, with any key that gives an Int. `ranking_by` is
  also proved for any key that gives an `(Int, F64)`, and for Text parts ordered by their size.
- **Renaming.** That kept failures match those of the renamed runs is proved only where every failure
  was kept.
- **Saving.** The proof converts evidence to its saved form, writes that, reads it and converts it
  back. That `json.encode`, `json.decode` and the same calls for bytes take just those steps for an
  `Evidence` is only tested.
- **Memory.** The proofs assume that it doesn't run out.

## What's only tested, or checked at run time

The tests compare the package with a plain model that keeps every run, for counts of every size,
including near ties and runs that don't fit. Only tests cover:

- other types of part, and other keys and rules
- the float from `score()`: that it's within a few roundings of the formula, and never contradicts the
  exact order
- that a saved batch is refused if it's cut short, or a count is missing, negative or too large
- that the saved JSON and bytes keep their layout
- that a repeat of a failure takes no more room
- that a lead's `passes()` and `score()` are those of its first group
- which two parts an `AmbiguousOrder` names.

That a program can be released is only tested. test/releasing.sh and test/every_call.sh add the
package to new programs, release them, and check their answers. slow/own_claim.sh does so for programs
that have a claim of their own, and for more types of part. It takes minutes, so run it by hand after
changing a claim or a proof.

Loading can't tell whether the saved runs really happened. It only catches a split group by the
none-or-all rule under "Saving", and otherwise takes the groups on trust. Two groups that each have 2
of 3 failures load as two, even if the kept failures show that those were the same 2. So another
program that writes a batch has to put parts that were in the same runs in one group.

Two internal assumptions are checked at run time, and would panic: that a score is finite, and that
fewer than 2^63 labels are used to track the groups. `record` and `merge` are proved to use at most
one label for each part that they're given, so running out would take centuries of work.
