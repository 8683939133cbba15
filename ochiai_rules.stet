// What holds of all evidence, for the claims in ochiai.stet.

part of ochiai

// True if some run could have had just one of two parts with these counts: for some outcome, one of
// them was in such a run, and the other missed one.
spec fn could_differ(a: Tally, b: Tally, total: Tally) -> Bool {
  (a.failed > 0 and b.failed < total.failed)
    or (b.failed > 0 and a.failed < total.failed)
    or (a.passed > 0 and b.passed < total.passed)
    or (b.passed > 0 and a.passed < total.passed)
}

// True if each part's failures are those that were kept, and at most all of the others.
spec fn are_counted_in<Part: Key + Copy + Owned>(
  kept: Failures<Part>,
  total: Tally,
  histories: Map<Part, History>,
) -> Bool {
  every part: Part {
    0
      <= (histories.get(part) else History {}).tally.failed - kept.count_with(part)
      <= total.failed - kept.count
  }
}

// True if each of these parts has been in a run, and all the rest of its group is here too.
spec fn is_union_of_groups<Part: Key + Copy + Owned>(
  parts: [Part],
  histories: Map<Part, History>,
) -> Bool {
  every part in parts {
    histories.has(part) and every other: Part {
      if label_in(histories, other) == label_in(histories, part) { parts.has(other) }
    }
  }
}

// True if each kept failure has all of a group or none of it.
spec fn failures_respect_groups<Part: Key + Copy + Owned>(
  kept: Failures<Part>,
  histories: Map<Part, History>,
) -> Bool {
  opaque
  every parts, _ in kept.runs { is_union_of_groups(parts, histories) }
}

spec fn label_in<Part: Key>(histories: Map<Part, History>, part: Part) -> Int {
  (histories.get(part) else History {}).label
}

// True if `now` is what `extend` made of `earlier` and `added`.
spec fn is_extended(
  now: History?,
  earlier: History,
  added: History,
  relabeling: Relabeling,
) -> Bool {
  now is some(history)
    and is_sum(history.tally, earlier.tally, added.tally)
    and relabeling.has_given(earlier.label, added.label, history.label)
}
