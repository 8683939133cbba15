# Notes

## Open question
- Is splitting `from_stand_in` into smaller functions worth breaking an upgrade? Every program that has
  recorded its saved types would stop compiling until it accepted `Evidence:same` (RELEASING.md). I've
  assumed not, so it's still one function.

## Rules that must always hold
1. I get the same ranking however my runs are ordered, split into batches, merged or saved. With
   failures kept, the same goes for what's left and the leads.
2. Every run counts once for each part that it involved, and each of those parts is ranked once.
3. Two parts share a group exactly when they were in the same runs, so more evidence can split a
   group but never join two.
4. Any comparison of two scores is exact, however close the scores or large the counts, and whichever
   evidence each came from. A group never comes after one with a lower Ochiai score.
5. Ties, and the parts within a group, follow my ordering of the parts.
6. A count never wraps or sticks. Runs that don't fit are refused, and my evidence stays as it was.
7. If nothing has failed, nothing is blamed.
8. Evidence that I save always loads, with the same counts, groups, kind and kept failures.
9. Every failed run is counted exactly once: by one lead, or as unexplained.
10. What's left has exactly the counts that I'd get had the runs set aside never been recorded.
11. What's left and the leads never guess. They're refused exactly when some failed run wasn't kept.
12. Renaming gives me evidence that I can record into, merge, save and load like any other, and never
    changes the evidence that I started from.
13. A program that uses the package as README.md describes can be released, and then gives the same
    answers.

## Other rules
- A run with no parts counts in the total, so if it failed, it lowers every score above 0.
- A bad key is refused even while nothing has failed, or no failure is left. If some failures weren't
  kept too, what's left and the leads are refused for those, and not for the key.
- If a key has several ties, or a rule for renaming has several clashes, which pair is named can depend
  on the order that the parts arrived in.
- Saved evidence lists parts and kept failures in the order that they arrived, so the same runs in
  another order may be saved as different text.
- A saved tally has to give a count even if it's 0. Fields in JSON that the package doesn't know are
  skipped, so a misspelt count is a missing one.
- A saved group that has runs but no parts is skipped, though its counts still have to be valid.
- A saved failure is read as `record` would take it: a part that's listed twice counts once, and a
  failure that's listed twice adds up. One that happened 0 times is skipped, though its parts still
  have to be whole groups.
- A build from before failures could be kept refuses a batch that keeps them.
