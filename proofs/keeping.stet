// Lemmas for the claims about kept failures in ochiai.stet.

part of ochiai

// True if `later` has every part that `earlier` has, and separates any two that it does.
spec fn is_finer<Part: Key + Copy + Owned>(
  later: Map<Part, History>,
  earlier: Map<Part, History>,
) -> Bool {
  every a, history in earlier {
    later.has(a) and every b: Part {
      if label_in(later, b) == label_in(later, a) { label_in(earlier, b) == history.label }
    }
  }
}

// More runs can only split a group, so a failure that had all of it has all of each piece.
proof fn groups_stay_whole<Part: Key + Copy + Owned>(
  kept: Failures<Part>,
  earlier: Map<Part, History>,
  later: Map<Part, History>,
) {
  require failures_respect_groups(kept, earlier), is_finer(later, earlier)
  claim failures_respect_groups(kept, later)
}

proof fn adding_keeps_groups_whole<Part: Key + Copy + Owned>(
  kept: Failures<Part>,
  earlier: Failures<Part>,
  parts: [Part],
  histories: Map<Part, History>,
) {
  require failures_respect_groups(earlier, histories), is_union_of_groups(parts, histories)
  require every run, _ in kept.runs { earlier.runs.has(run) or has_same_parts(run, parts) }
  claim failures_respect_groups(kept, histories)
}

proof fn merging_keeps_groups_whole<Part: Key + Copy + Owned>(
  kept: Failures<Part>,
  ours: Failures<Part>,
  theirs: Failures<Part>,
  histories: Map<Part, History>,
) {
  require failures_respect_groups(ours, histories), failures_respect_groups(theirs, histories)
  require every run, _ in kept.runs {
    ours.runs.has(run) or any parts, _ in theirs.runs { has_same_parts(run, parts) }
  }

  claim failures_respect_groups(kept, histories)
}
