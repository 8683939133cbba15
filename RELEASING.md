# Keeping a user's release working

Read this before you add or move a claim, a `proved require` or a `must` line, or change saving.

A user's release can prove this package's claims again, for the user's own types of part, keys and
rules. That takes minutes, and if one proof fails, nothing is built. `stet prove` here doesn't show
it, and nor does the user's `stet check`. So a program with no claims should prove none of ours, and a
program with any claim of its own, which does prove them, should only reach ones that always hold.

## What you mustn't do

1. **Don't put a `must` line in ochiai.stet.** Every user's release would then prove our claims. The
   line is in proved.stet, which users can't import, and covers the whole package from there.
2. **Don't give a `proved require` to a `pub` function** in ochiai.stet, its parts or any module that
   it imports. That has the same effect. Make the function `internal`.
3. **Don't put a claim that depends on a key on anything that a user's call reaches.** A user's key
   may panic, or be more than the prover can follow, as one that builds text is. So `ranking_by`,
   `ranking_without_by` and `leads_by` have no claims. Theirs are in key_laws.stet, on functions that
   only make those calls, and that only proved.stet uses.
4. **Don't put claims on `renamed`,** since a user's rule is as free as a key. It turns the rule into
   a Map, and the claims are on `renamed_to`, which has only that Map. `names_by` claims no more than
   that the Map has the rule's answers, which holds for any rule.
5. **Don't put claims on `parts_in_order_by` or `parts_sorted_by`.** They take a key, and even a claim
   that didn't depend on it would hide their code from proofs/keys.stet, which has to read it.
6. **Don't remove a step from a slow proof just because it passes here without it.** A user's release
   has to find that proof again for its own type. A comment keeps `stet prove --prune` off a step.
7. **Don't reshape the code that saving or loading runs.** That's saving.stet, saved_form.stet and all
   that they call, such as `grouped` and `Failures.add`. A program that saves evidence as bytes has a
   copy of that code in its saved/ folder, and Stet can't prove that ours still does the same after
   even a new helper, constant or local. The program then doesn't compile until its author vouches
   with `Evidence:same`. A mere rename still stops its release until they run `stet accept`. Comments,
   claims, proofs and moves between a module's parts are free.

## What catches a mistake

| Check | What it shows |
|-|-|
| `use_any_key` in proved_uses.stet, by `stet prove` | The claims that a user reaches hold for a key or a rule that builds text, and may panic. |
| test/every_call.sh | A program that makes every call is released without proving any of our claims. |
| test/releasing.sh | Several programs are released, and give the right answers. |
| test/upgrading.sh | A program that recorded its saved types with an earlier version is released, with nothing to accept. |
| slow/own_claim.sh | Programs that have a claim of their own are released, with many types of part. |

The gate doesn't run slow/own_claim.sh, which takes minutes. After you change a claim or a proof, run
`sh slow/own_claim.sh` from the top of the project.

If a change to saving is worth what it costs users, say in README.md what they have to accept, and
replace test/helpers/recorded/ with the saved/ folder that `stet accept` then writes for that program.
