# Reviews

## 2027-01-06, of 195320f

### Bug: a program that calls `ranking_without` can't be released

**Input.** Run `stet new program tool empty`, and in it `stet add PATH/TO/THIS/FOLDER debug/ochiai`.
Put this in src/main.stet, and run `stet release`.

```stet
import debug/ochiai { Evidence }

fn main() {
  var evidence = Evidence<Text>.new(keeps_failures: true)
  evidence.record(["a"], :failed)
  for group in evidence.ranking_without(["b"]) else [] { Console.print("{group.parts}") }
}
```

**Right answer.** It's released, and prints `["a"]`, as it does under `stet run`. SPEC.md asks for a
package that other programs import, and README.md tells them to use this call.

**What happened.** The release exits with 1, and says "FAILED: 5 errors. Nothing was built." The errors
are at ranking.stet:162 and 165, and whats_left.stet:107 (twice) and 108. The first is:

```text
deps/debug.ochiai/ranking.stet:162:7: error: unproved: This index may be out of range, and
`must only panic explicitly` covers it. This is in package `debug/ochiai`. Its author needs to fix it.
```

- It also happens with README.md's "Several faults" example, with Int parts, and with
  `ranking_without_by`.
- `stet add`, `stet check`, `stet prove` and `stet prove deps` all pass in that program, so a user only
  finds out when they come to ship.
- A larger program that used every kind of call got 16 such errors, also in failures.stet, leads.stet,
  ochiai.stet and saving.stet. It was released once its calls of those two were taken out.
- README.md's other two examples are released, and so are small programs that use `ranking_by`,
  `leads`, `leads_by`, `renamed`, JSON or bytes.

### For the owner to decide

README.md or NOTES.md names each of these gaps, or the rule behind it. I tried them, and they could
hurt a user.

1. **Renaming can join two different parts without warning.** One worker has {w1/net/util, w1/db/util}
   failed once, and another has {w2/net/util} passed 8 times. A rule that keeps only the last name is
   accepted for both batches, and merged they give util 1/8 (0.33), though db/util was 1/0 (1.00). Had
   one batch held both runs, the rule would have been refused. So whether a careless rule is caught
   depends on the batching.
2. **Evidence that's already merged can't be mended.** With {w1/cache} failed twice and {w2/cache}
   failed once, dropping the folder fails with `NameClash`, though the kept failures show that the
   answer is cache 3/0. This is the open question in NOTES.md. It matters to anyone who has thrown the
   batches away.
3. **A batch that another program wrote or changed is taken on trust.** With a total of 2/0, `a` 2/0
   and `b` 2/0 load as two groups, though both were in every run. They do so even if the batch's only
   kept failure is {a, b}. A batch without kept failures also loads if a whole group is missing, and
   that part is then never blamed.
4. **`outscores` on tallies from different evidence can be wrong.** A part in 2 of 100 failures (0.14)
   outscores one in 1 of 1 (1.00). `tally_of` gives such tallies, and only NOTES.md and a comment in the
   code warn of this.

### What else I tried

I called the package from a program that had added it, and found no wrong answer, panic or slow call.

- 394,000 random steps of recording, merging, saving, loading and renaming, with both kinds of evidence
  and many ties. After each, the ranking, what's left and the leads matched a model of my own, in both
  orders. 5,697 clashes were rightly refused, and 3,928 renamings joined parts.
- Renaming to 15 types of part, and saving those as JSON and bytes. They included empty and odd text,
  the largest numbers, optionals, lists, records with defaults and variants.
- JSON with a repeated, null or missing field, a fraction for a count, or two batches in a row. All
  were refused.
- Evidence with 2^63 - 1 runs, which was renamed, saved and loaded, and then refused one more run.
- Six large shapes, including a million tied leads, a million groups in one lead, and 50,000 failures
  that differ in one part. The slowest call took 2 s, to load 414 MB. Renaming took 1 s at most.

## 2027-01-06, second review, of 6bdbabe

The code hasn't changed since the review above, so its bug and its four gaps still stand.

### Bug: a program whose parts are a variant with values can't be released

**Input.** In a new program that has added the package, as above, put this in src/main.stet, and run
`stet release`. It doesn't call `ranking_without`.

```stet
import debug/ochiai { Evidence }

type Flag = fast | level(Int) | named(Text)

fn main() {
  var evidence = Evidence<Flag>.new(keeps_failures: true)
  evidence.record([:fast, :level(2)], :failed)
  for lead in evidence.leads_by(flag => "{flag}").leads {
    Console.print("{lead.groups[0].parts}")
  }
}
```

**Right answer.** It's released, and prints `[fast, level(2)]`, as it does under `stet run`. SPEC.md
names flags as parts, and says that a part can be any value the user can order. README.md allows
variants. They have no `<`, so the `_by` calls are the only way to rank them or get their leads.

**What happened.** After nearly two minutes, the release failed and built nothing:

```text
deps/debug.ochiai/explaining.stet:30: not proved: the step on proofs/leads.stet:342 isn't proved.
The search reached its limit at proofs/leads.stet:342.
  It couldn't prove `group.parts.strictly_sorted(before)` (proofs/leads.stet:342).
  This is for `Evidence.lead_by_any_order_of<Flag>`.
```

- The ranking alone fails too. With `ranking_by(flag => "{flag}")` in place of the leads, the release
  says "the claim at deps/debug.ochiai/proofs/ranking.stet:52 isn't proved", for
  `Evidence.ranks_by_any_order_of<Flag>`.
- The leads also fail with just `type Flag = fast | level(Int)`. I tried no other key for such variants.
- `stet add`, `stet check` and `stet run` pass, so a user only finds out when they come to ship.
- These were released: `leads_by` on a variant whose cases hold nothing, on a record and on Text, and
  `leads` on a record, a tuple and a list.

### For the owner to decide

1. **Other types of part can cost a user their release.** README.md says that nothing is proved for
   them, which reads as "only tested". But the user's release tries to prove the package's claims for
   their type, and stops if it can't. So other types or keys may fail as the variant did.
2. **A function that's exported to Python can't pass on `FailuresNotKept`.** `stet build --lib python`
   refuses it, since its `count` "has Count, which isn't pub, or is in a private module". The same
   function builds for JavaScript. SPEC.md doesn't ask for Python, so I don't count this as a bug.

### What else I tried

I found no wrong answer, panic or slow call.

- Upgrading a program from 3fec6ab, before failures could be kept, with its saved types recorded.
  `stet accept Evidence:same` was enough, as README.md says. Its old JSON and bytes gave the same
  ranking, and it was released.
- Ten sets of 500,000 parts that are hard to hash or sort, such as multiples of 2^44, floats' bits,
  lists of Bools and long texts that differ only in the middle. Each was ranked, had half its parts set
  aside, gave its leads, took 100,000 small merges and was merged with itself. None took over 1.2 s.
- 4,000 nested failures, and 3,000 leads whose failures all share 3,000 other parts. The leads took
  0.3 s at most.
- A factory's 4 million runs, half of them failed and nearly all different. Recording took 2.6 s, and
  loading and renaming about 2 s each. The leads were the same after saving as JSON or bytes.
- Merging batches from 30 tasks, saving u8, Decimal and variant parts, and writing an answer as JSON.
- A JavaScript build that loads, renames and merges batches, with nearly 2^63 runs and with text that
  JavaScript would sort differently. The counts and the order were right.
