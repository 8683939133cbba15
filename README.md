# ochiai

This Stet package helps you find what's causing failures. You tell it which parts each run involved,
and whether that run passed or failed. It ranks the parts by how closely they go with the failures,
and groups those that the runs can't tell apart. A part can be a line of code, a flag, an input or a
factory's machine. The ranking is the same however the runs are ordered, split into batches or merged.

## Your first ranking

With `stet` installed, make a program and add the package to it.

```sh
stet new blame tool empty
cd blame
stet add PATH/TO/THIS/FOLDER debug/ochiai
```

Replace src/main.stet with this, and run it with `stet run`.

```stet
import debug/ochiai { Evidence }

fn main() {
  var evidence = Evidence<Text>.new()
  evidence.record(["parse", "cache", "evict"], :failed)
  evidence.record(["parse", "render"], :passed)
  evidence.record(["parse", "cache", "evict", "render"], :failed)

  groups = evidence.ranking() else {
    Console.print("Nothing has failed.")
    return
  }

  for group in groups { Console.print("{group.score().to_fixed(2)} {group.parts.join(", ")}") }
}
```

It prints:

```text
1.00 cache, evict
0.82 parse
0.50 render
```

A part's score is `its failed runs / sqrt(all failed runs * its runs)`, from 0 to 1. A high score
shows association, and doesn't prove cause. Here no run had `cache` without `evict`, so it would take
such a run to choose between them. A part that was only in passing runs scores 0, and one that was in
no run isn't ranked.

For a longer example, run `stet run demo/main.stet` in this folder. It shows a factory that merges two
shifts' evidence.

## How far you can rely on it

For parts that are Ints, it's **proved** that:

- the counts and groups are those of your runs, and the groups are in exact order of score
- the order of the runs, and how they're batched, never change the ranking
- with failures kept, the same goes for what's left and the leads, which count each failure once
- evidence that's converted to its saved form and back has the same counts and groups
- renamed evidence has the counts and groups of the same runs under the new names.

For Text parts, what each single call does is proved too, apart from most calls that take a key. Other
types of part, most types of key, the float from `score()`, the exact text and bytes that are saved, and
that your program can be released are **only tested**. [What's proved](#whats-proved) has the details
and the limits.

## Several faults

The biggest fault fills the top of the ranking, and hides the others. Evidence that keeps its failures
can set aside those that are explained, and rank what's left. Here `cache` and `font` are both faulty.
This example and the next are whole programs too, to put in src/main.stet.

```stet
import debug/ochiai { Evidence }

fn main() {
  var evidence = Evidence<Text>.new(keeps_failures: true)
  evidence.record(["main", "parse", "cache"], :failed, times: 6)
  evidence.record(["main", "parse"], :passed, times: 2)
  evidence.record(["main", "render", "font"], :failed, times: 2)
  evidence.record(["main", "render"], :passed, times: 4)

  ranking = evidence.ranking() else []
  Console.print("All runs: {ranking.map(group => group.parts[0]).join(", ")}")

  left = evidence.ranking_without(["cache"]) else []
  Console.print("Without cache: {left.map(group => group.parts[0]).join(", ")}")

  for lead in evidence.leads().leads {
    Console.print("{lead.groups[0].parts.join(", ")} explains {lead.explains()} failures")
  }
}
```
```text
All runs: cache, main, parse, font, render
Without cache: font, render, main, cache, parse
cache explains 6 failures
font explains 2 failures
```

The first lead is the top group of the ranking. Its failures are set aside, the next lead is the top
group of what's left, and so on, until no failure left involves any part.

**A failure that's set aside may have had a second cause.** A fault that only ever failed along with
`cache` would get no lead. So once you've mended what the leads point to, record the runs again.

## New names

`renamed` returns evidence with each part under the name that your rule gives it. Here each test worker
puts its own folder in front of a file's name, so one fault would get a lead for each worker.

```stet
import debug/ochiai { Evidence }

fn main() {
  var first = Evidence<Text>.new(keeps_failures: true)
  first.record(["w1/parse", "w1/cache"], :failed, times: 2)
  first.record(["w1/parse"], :passed)

  var second = Evidence<Text>.new(keeps_failures: true)
  second.record(["w2/parse", "w2/cache"], :failed)
  second.record(["w2/parse", "w2/render"], :passed, times: 3)

  var evidence = Evidence<Text>.new(keeps_failures: true)
  for batch in [first, second] {
    evidence.merge(batch.renamed(path => Text(path.cut('/').1 else path)))
  }

  ranking = evidence.ranking() else []
  Console.print("Both workers: {ranking.map(group => group.parts[0]).join(", ")}")

  for lead in evidence.leads().leads {
    Console.print("{lead.groups[0].parts.join(", ")} explains {lead.explains()} failures")
  }
}
```
```text
Both workers: cache, parse, render
cache explains 3 failures
```

**Rename each batch before you merge it.** Merged evidence doesn't say how many runs had both
`w1/parse` and `w2/parse`, so giving them one name then fails with `NameClash`. Only parts that were in
the same runs can be given one name, and they become one part.

**A rule is only checked within each batch.** If it gives one name to `w1/db/util` in one batch and
`w2/net/util` in another, it may be accepted for both, and merging then counts them as one part.

**One function can't fail with two kinds of `NameClash`.** A clash holds the old parts, so renaming
Text fails with a `NameClash<Text>`, and renaming Ints with a `NameClash<Int>`. A function that renames
evidence of two types of part only compiles if it catches one of the two.

## Calls

| On an `Evidence<Part>` | What it does |
|-|-|
| `new(keeps_failures = false)` | It starts evidence with no runs. The evidence stays that kind, which its field `keeps_failures` tells. |
| `record(parts, outcome, times = 1)` | It adds a run that `:passed` or `:failed`, or `times` such runs, so `times: 0` does nothing. A part that's listed twice counts once. |
| `merge(other)` | It adds all the runs of other evidence. Merging a batch twice counts it twice. |
| `renamed(rule)` | It returns evidence of the same kind and runs, with the parts that the rule gives, which may be of another type. The rule is called once for each part that was in a run. It fails with `NameClash`, which has the old parts `a` and `b`, if the rule gives one name to two that some run separates. |
| `ranking()` | It returns the groups, highest score first, or none if no run has failed. A group's parts are in `<` order, and groups that tie are in order of their first parts. |
| `ranking_by(key)` | It does the same, with the parts ordered by a key, as in `flag => flag.name`. It fails with `AmbiguousOrder` if the key doesn't put two parts in order. |
| `ranking_without(parts)` | It returns the ranking with every failed run that involved any of these parts set aside, or none if no failure is left. Counts and scores are those of the runs left. The groups are those of the whole evidence, and all are listed. |
| `leads()` | It returns the `leads`, and how many failures are `unexplained`, which are those with no parts. |
| `ranking_without_by(parts, key)`, `leads_by(key)` | They do the same, by a key. They refuse the keys that `ranking_by` does. |
| `failures_not_kept()` | It returns how many failed runs weren't kept. The four calls above need that to be 0, and otherwise fail with `FailuresNotKept`, whose `count` is this. |
| `total`, `tally_of(part)` | They give how many runs `failed` and `passed`, in all or with that part. |
| `separates(a, b)` | It returns whether some run had one of these parts and not the other. |

A `Group` has its `parts`, their `tally` and a `score()` for display. Two very close scores can round
to one float, so `a.outscores(b)` gives the exact comparison, even between different rankings. Tallies
have no such comparison, since a score also depends on how many runs failed in all.

A `Lead` has its `groups`: the top one, and then any that tie with it exactly and were in the very same
failures left. `explains()` is the failures that it newly explains, and `passes()` and `score()` are
as they were at that step.

## Limits and costs

- **Parts** can be of any type that can be a Map's key, such as numbers, text, tuples, records and
  variants. `ranking` needs `<` too, which a record gets from `is Ordered`. For a float, record
  `x.ordered_bits()`, which `F64.from_ordered_bits` turns back. -0.0 and NaN are then parts too.
- **Counts** are exact up to 2^63 - 1 runs in all. Past that, `record` and `merge` fail with
  `TooManyRuns` and change nothing.
- **Batches from other processes** can travel as JSON or bytes: write `json.encode(evidence)`, read
  `json.decode<Evidence<Text>>(saved)`, and merge. If a part's type contains itself, write with
  `json.encode_deep`.
- **Releasing.** No type of part or key is known to stop a release. If your program has any claim of
  its own, its release proves the package's claims again for your type of part, which takes about a
  minute. If that ever fails, record your parts as Text or Ints, for which they're proved.
- **Your own proofs** find no claims on `ranking_by`, `ranking_without_by` or `leads_by`, since claims
  there could stop your release. `ranking`, `ranking_without` and `leads` do have theirs.
- **The two kinds** of evidence, which keep failures or don't, merge in either direction. Evidence
  that keeps failures takes the other's kept ones, and counts the rest as not kept. Evidence that
  doesn't keeps none, so it suits batches that only have passes.
- **Cost.** Unless failures are kept, memory grows only with the number of different parts. `record`
  takes time for the parts of that run, `merge` for those of `other`, and a ranking sorts all the
  parts. With a million parts, recording 2,000 runs of 10,000 parts each took 1 to 1.5 s, and
  ranking them 0.15 s (test/large.stet).
- **Keeping failures** also takes a copy of the parts of each different failed run, but nothing for
  passes or repeats. With 200 failures among such runs, and nearly a million groups, what's left took
  0.6 s and the leads 1.6 s. 5,000 leads among 100,000 parts took 0.2 s (test/large_failures.stet).
- **Renaming** takes time for each part, and for each kept failure's parts. With a million parts and
  200 such failures, it took 0.8 to 1.2 s (test/large_renaming.stet).

## The saved form

A batch has its `total` and its `groups`, each with `parts` and a `tally`. If it keeps failures, that
list goes on with a divider, the number of failures that weren't kept, and each different kept failure.
The comments here aren't part of it.

```text
{"total":{"failed":5,"passed":1},"groups":[
  {"parts":["a","b"],"tally":{"failed":5,"passed":1}},   a group
  {"parts":[],"tally":{"failed":0,"passed":0}},          the divider
  {"parts":[],"tally":{"failed":2,"passed":0}},          2 failures weren't kept
  {"parts":["a","b"],"tally":{"failed":3,"passed":0}}]}  this failure happened 3 times
```

Batches from before failures could be kept still load. If your program recorded its saved types with
that version, `stet check` asks you to vouch for this once, by accepting `Evidence:same`.

## What's proved

These rules are proved for parts that are Ints. "Where the proofs stop" says what holds for other types.

**Recording and merging**

- After any recording and merging, the counts are those of the runs, and two parts are separated
  exactly when some run had one without the other. So more evidence never joins two groups.
- Recording with `times` is the same as recording that many runs.
- `record` and `merge` fail exactly when there would be too many runs, and then change nothing. They
  never change whether the evidence keeps failures.

**Ranking**

- The same runs give the same `ranking()`, in whatever order or batches they came. `ranking_by` also
  gives the same ranking, or else refuses the key in every order.
- There's a ranking exactly when some run has failed. It has each part that was in a run, once, with
  its counts. Parts share a group exactly when no run separates them.
- Groups are in exact order of Ochiai score, for all counts, and `outscores` is exact for any two
  groups. Ties, and the parts in a group, follow your order.
- A part never comes above one that was in a failure, unless it has more failures, fewer passes or the
  same counts. Parts that were in no failure come last.
- `ranking_by` fails exactly when two parts have the same key, or keys that a NaN leaves with no order.

**What's left, and the leads**

- `ranking_without` and `leads` are refused exactly when some failure wasn't kept, and say how many
  weren't. A failure isn't kept if it was recorded in, or merged through, evidence that keeps none.
  The `_by` forms also refuse the keys that `ranking_by` does, and nothing else.
- What's left has the counts that you'd get had the runs set aside never been recorded. It has all the
  groups of the whole evidence, in exact order, and is none exactly when no failure is left.
- Each lead starts with the top group of what the earlier leads left. Its other groups, in your order,
  are just those with as many passes and the very same failures left.
- Each failed run is counted once: by the first lead that it involved, or as unexplained if it had no
  parts. Every lead explains at least one.
- With failures kept, the same runs give the same leads and the same ranking of what's left, in
  whatever order or batches they came.

**Saving**

- Any evidence that you save as JSON or bytes loads with the same total, counts, groups, kind and
  counts of kept failures. So all of the above holds for it.
- A batch that can be read is refused exactly when it breaks one of these rules. Otherwise it loads
  with just the counts, groups and failures that it lists.
  - No part is listed twice among the groups.
  - Each group has at least one run, and no more failures or passes than the total.
  - No two groups that have parts have the same counts, if their failures are none or all of the
    total's, and their passes are too. Such parts were in the same runs.
  - What follows a divider is laid out as in "The saved form", and adds up to the total's failures.
  - A kept failure has only parts that are in groups, and all of a group or none of it.
  - If there's a divider, each part's failures are its kept ones, plus at most those that weren't kept.

**Renaming**

- Renaming is refused exactly when the rule gives one name to two recorded parts that some run
  separates. The refusal names such a pair.
- Otherwise you get the counts, groups and kept failures of the same runs, as if they'd been recorded
  under the new names. So all of the above holds for renamed evidence.
- The kind, and the number of failures that weren't kept, stay the same. The original never changes.

**Panics**

- Ranking, what's left, leads, renaming, and converting to and from the saved form never panic, unless
  your key or rule does. `record` and `merge` could only panic by running out of labels (see below).
- The package's own indexes and arithmetic never go out of range.

### Where the proofs stop

- **Types.** For Text parts, what each single call does is proved too, including saving, and renaming
  to Text or Int. The rules that span several calls, such as that order and batching don't matter, are
  proved only for Ints. Nothing is proved for other types of part, such as tuples and records.
- **Keys.** The `_by` calls are proved for Int parts, with any key that gives an Int. `ranking_by` is
  also proved for any key that gives an `(Int, F64)`, and for Text parts ordered by their size.
- **Renaming.** That kept failures match those of the renamed runs is proved only where every failure
  was kept.
- **Saving.** The proof converts evidence to its saved form, writes that, reads it and converts it
  back. That `json.encode`, `json.decode` and the same calls for bytes take just those steps for an
  `Evidence` is only tested.
- **Memory.** The proofs assume that it doesn't run out.

## What's only tested, or checked at run time

The tests compare the package with a plain model that keeps every run, for counts of every size,
including near ties and runs that don't fit. Only tests cover:

- other types of part, and other keys and rules
- the float from `score()`: that it's within a few roundings of the formula, and never contradicts the
  exact order
- that a saved batch is refused if it's cut short, or a count is missing, negative or too large
- that the saved JSON and bytes keep their layout
- that a repeat of a failure takes no more room
- that a lead's `passes()` and `score()` are those of its first group
- which two parts an `AmbiguousOrder` names.

That a program can be released is only tested. test/releasing.sh and test/every_call.sh add the
package to new programs, release them, and check their answers. slow/own_claim.sh does so for programs
that have a claim of their own, and for more types of part.

Loading can't tell whether the saved runs really happened. It only catches a split group by the
none-or-all rule under "Saving", and otherwise takes the groups on trust. Two groups that each have 2
of 3 failures load as two, even if the kept failures show that those were the same 2. So another
program that writes a batch has to put parts that were in the same runs in one group.

Two internal assumptions are checked at run time, and would panic: that a score is finite, and that
fewer than 2^63 labels are used to track the groups. `record` and `merge` are proved to use at most
one label for each part that they're given, so running out would take centuries of work.

## Working on the package

`stet prove --thorough` checks the proofs, and `stet test --thorough --scripts` runs the tests, which
include this page's examples. Read RELEASING.md before you change a claim, and NOTES.md for the rules
that must always hold.

Each feature has a file for its code and claims, such as ranking.stet. Its `_rules` file says what a
correct answer is, and its lemmas are in proofs/. proved.stet has the laws that span several calls.
