# Notes

## Open questions
None.

## Rules that must always hold
1. I get the same ranking however my runs are ordered, split into batches or merged.
2. Every run counts once for each part that it involved, and each of those parts is ranked once.
3. Two parts share a group exactly when they were in the same runs, so more evidence can split a
   group but never join two.
4. A group never comes after one with a lower Ochiai score, however close the scores or large the
   counts.
5. Ties, and the parts within a group, follow my ordering of the parts.
6. A count never wraps or sticks. Runs that don't fit are refused, and my evidence stays as it was.
7. If nothing has failed, nothing is blamed.
8. Evidence that I save always loads, with the same counts, groups, kind and kept failures.
9. Every failed run is counted exactly once: by one lead, or as unexplained.
10. What's left has exactly the counts that I'd get had the runs set aside never been recorded.
11. With failures kept, what's left and the leads are the same however my runs are ordered, batched,
    merged or saved.
12. What's left and the leads never guess. They're refused exactly when some failed run wasn't kept.
13. Renaming never changes the evidence that I started from.
14. I can record into, merge, save and load renamed evidence like any other.
15. A program that uses the package as README.md describes can be released, and then gives the same
    answers.
16. Any comparison of two scores that I can ask for is exact, whichever evidence each came from.

## Other rules
- A part that was in no run isn't ranked.
- A run with no parts counts in the total, so if it failed, it lowers every score above 0.
- `record` with `times: 0` does nothing: it adds no parts, and separates none.
- Parts that were only in passing runs are ranked too, with a score of 0.
- A bad key is refused even while nothing has failed, or no failure is left. Which tied pair is named
  can depend on the order that the parts arrived in.
- If the key is bad and some failures weren't kept too, the refusal is for the failures.
- Evidence that keeps no failures still gives what's left and the leads until one of its runs fails.
- If a rule for renaming has several clashes, which one is named can depend on the order that the
  parts arrived in.
- Saved evidence lists parts and kept failures in the order that they arrived, so the same runs in
  another order may be saved as different text. It gives the same answers.
- Saved evidence has to give both counts of every tally, even a 0. If one is missing or misspelt, the
  whole batch is refused. Other fields in JSON that the package doesn't know are skipped.
- A saved group with no parts is skipped, though its counts still have to be valid. If it has no runs
  either, it's the divider that kept failures follow.
- A saved failure is read as `record` would take it: a part that's listed twice counts once, and a
  failure that's listed twice adds up. One that happened 0 times is skipped, though its parts still
  have to be whole groups.
- A build from before failures could be kept refuses a batch that keeps them.
