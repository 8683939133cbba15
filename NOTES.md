# Notes

## Open questions
- **Which values can be parts?** SPEC.md says "any value the user can order". Here a part is any
  value that can be a Map's key, and the user orders parts by `<` or by a key of their own. A float
  can't be a Map's key, since NaN doesn't equal itself, so it has to go in as a Decimal or as its
  `ordered_bits`.
- **Is a part that no run involved ranked?** Not here: the package only knows of parts from runs.
- **Should loading refuse groups that no runs could have made?** Here it checks each group against
  the total, but not against the others. So it accepts two groups that were each in every run, or
  three groups of one failure each out of two runs, and reports them as separated. The package never
  writes these, but another program might. Loading could refuse more groups with one tally than
  there are ways to choose those runs. That would catch little once there are many runs.
- **Should merging the same batch twice be noticed?** Here runs have no identity, so a batch that's
  sent again counts twice, which can change the ranking. Noticing it would take an id on each batch,
  and memory for all the ids.

## Rules that must always hold
1. I get the same ranking however my runs are ordered, split into batches or merged.
2. Every run counts once for each part that it involved, and each of those parts is ranked once.
3. Two parts share a group exactly when they were in the same runs, so more evidence can split a
   group but never join two.
4. A group never comes after one with a lower Ochiai score, however close the scores or large the
   counts.
5. Ties, and the parts within a group, follow my ordering of the parts.
6. A count never wraps or sticks. Runs that don't fit are refused, and my evidence stays as it was.
7. If nothing has failed, nothing is blamed.
8. Evidence that I save loads with the same counts and groups.

## Other rules
- A run with no parts counts in the total, so if it failed, it lowers every score above 0.
- `record` with `times: 0` does nothing: it adds no parts, and separates none.
- Parts that were only in passing runs are ranked too, with a score of 0.
- `ranking_by` refuses a bad key even while nothing has failed. Which tied pair it names can depend
  on the order that the parts arrived in.
- `outscores` on a `Tally` takes both tallies to be from the same evidence, since a tally doesn't know
  the total. To compare across evidence, use their groups.
- Saved evidence lists parts in the order that they arrived, so the same runs in another order may be
  saved as different text. It gives the same ranking.
- Saved evidence has to give both counts of every tally, even a 0. If one is missing or misspelt, the
  whole batch is refused. Other fields that the package doesn't know are skipped.
- A saved group with no parts is skipped, though its counts still have to be valid.
