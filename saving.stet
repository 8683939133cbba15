// Lets evidence be written as JSON or bytes, so that batches from several processes can be merged.
// Labels mean nothing outside one Evidence, so it's saved as its groups. saved_form.stet has the
// layout.

part of ochiai

pub Evidence<Part: Key + Copy + Owned> is StandIn {
  rejection = "must list each part once, with at least one run and no more than the total, "
    + "and in one group with any that the counts show were in the same runs, "
    + "and any kept failures must be of whole groups and agree with the counts"

  fn stand_in(self) -> SavedEvidence<Part> {
    claim never panics
    claim result.is_valid() and @is_saved_as(result)

    var saved = SavedEvidence { total: SavedTally(@total), groups: @saved_groups() }
    spec groups = saved.groups
    if @keeps_failures {
      saved.add_failures(@failures_not_kept(), @saved_failures())
      proof @saved_failures_are_valid(groups, saved.kept_failures())
    }

    saved
  }

  fn from_stand_in(take saved: SavedEvidence<Part>) -> Evidence<Part>? {
    claim never panics
    claim (result is not none) == saved.is_valid()
    claim if result is some(evidence) { evidence.is_saved_as(saved) }

    sections = try saved.sections()
    histories = try load_groups(sections.groups, saved.total)
    if splits_a_group(sections.groups, saved.total) { return none }

    failures = match sections.failures {
      some(listed) => try load_failures(listed, saved.total, sections.groups, histories)
      none => Failures<Part>.new()
    }

    Evidence {
      total: saved.total.counts(),
      keeps_failures: sections.failures is not none,
      histories,
      next_label: label_for_index(sections.groups.size),
      failures,
    }
  }
}

fn Evidence.saved_groups(self) -> List<SavedGroup<Part>> {
  claim @has_groups(result)
  claim are_valid_groups(result, SavedTally(@total)) and has_no_split(result, SavedTally(@total))

  parts = @histories.keys()
  groups = @grouped(parts)
  saved = groups.map(group => SavedGroup { parts: group.parts, tally: SavedTally(group.tally) })
  proof @grouping_is_disjoint(groups, parts)
  prove every at, group in saved {
    group.parts == groups[at].parts and group.tally.says(groups[at].tally)
  }

  prove are_valid_groups(saved, SavedTally(@total))
  prove @has_groups(saved)
  proof @saved_groups_have_no_split(saved)
  saved
}

fn Evidence.saved_failures(self) -> List<SavedGroup<Part>> {
  claim @has_failures(result)

  @failures.runs.map((parts, times) => SavedGroup.of_failures(parts, times))
}

// Loading labels the groups in the order that they're listed. So until more runs are added, a
// part's label leads straight back to its saved group.
fn label_for_index(index: Size) -> Label { unseen + 1 + index }

fn index_for_label(label: Label) -> Int { label - (unseen + 1) }

// Returns each part's history, or none if a group's counts are impossible or a part is repeated.
fn load_groups<Part: Key + Copy + Owned>(
  groups: [SavedGroup<Part>],
  total: SavedTally,
) -> Map<Part, History>? {
  claim never panics
  claim (result is not none) == are_valid_groups(groups, total)
  claim if result is some(histories) { is_loaded(histories, groups, groups.size, []) }

  var histories = Map<Part, History>()
  for index, group in groups {
    invariant is_loaded(histories, groups, index, [])

    // Every group so far has passed the checks below.
    invariant every done in groups[..index] { done.is_valid(total) }

    counts = group.tally.counts()
    if counts.runs() == 0 or not counts.is_within(total.counts()) { return none }
    for at, part in group.parts {
      invariant is_loaded(histories, groups, index, group.parts[..at])
      invariant has_no_repeats(group.parts[..at])

      if histories.has(part) { return none }
      histories[part] = History { tally: counts, label: label_for_index(index) }
    }
  }

  histories
}

// Returns true if two groups have parts, and counts that show that they were in the same runs.
fn splits_a_group<Part>(groups: [SavedGroup<Part>], total: SavedTally) -> Bool {
  claim never panics
  claim result == not has_no_split(groups, total)

  var seen = List<SavedTally>()  // At most four different counts can be all or none.
  for at, group in groups {
    // Nothing so far is split, and `seen` has just the counts so far that are all or none.
    invariant has_no_split(groups[..at], total)
    invariant every counts in seen {
      any done in groups[..at] { done.parts.size > 0 and done.tally == counts }
    }

    invariant every done in groups[..at] {
      if done.parts.size > 0 and done.tally.is_all_or_none_of(total) { seen.has(done.tally) }
    }

    if group.parts.is_empty() or not group.tally.is_all_or_none_of(total) { continue }
    if seen.has(group.tally) { return true }
    seen.push(group.tally)
  }

  false
}

// Returns none unless the listed failures agree with the groups, which have been loaded.
fn load_failures<Part: Key + Copy + Owned>(
  listed: SavedFailures<Part>,
  total: SavedTally,
  groups: [SavedGroup<Part>],
  histories: Map<Part, History>,
) -> Failures<Part>? {
  proved require is_loaded(histories, groups, groups.size, [])
  claim never panics
  claim (result is not none) == are_valid_failures(listed.not_kept, listed.kept, total, groups)
  claim if result is some(kept) {
    are_saved_as(kept, listed.kept)
      and kept.count <= total.failed
      and are_counted_in(kept, total.counts(), histories)
      and failures_respect_groups(kept, histories)
  }

  SavedFailures { not_kept, kept: runs } = listed
  var failures = Failures<Part>.new()
  for at, run in runs {
    invariant failures.count <= total.failed and are_saved_as(failures, runs[..at])
    invariant every done in runs[..at] { is_made_of(done.parts, groups) }
    invariant failures_respect_groups(failures, histories)

    // Once the runs so far come to more than the total, all of them must too.
    prove runs[..at].sum(done => done.tally.failed) + run.tally.failed
      <= runs.sum(each => each.tally.failed)
    if run.tally.failed > total.failed - failures.count { return none }
    if not fits_saved_groups(run.parts, groups, histories) { return none }
    spec earlier = failures
    failures.add(run.parts, run.tally.failed, histories)
    proof adding_keeps_groups_whole(failures, earlier, run.parts, histories)
  }

  if not_kept != total.failed - failures.count { return none }

  // A part may have been in any number of the failures that weren't kept.
  kept = failures.counts_without([])
  prove every part: Part {
    kept.of(part) == failures.count_with(part) and kept.of(part) == times_with(runs, part)
  }

  for part, history in histories {
    // A history has the counts of its part's saved group, which is what the rule is about.
    spec group = groups[index_for_label(history.label)]
    prove group.parts.has(part) and group.tally.failed == history.tally.failed
    if not (0 <= history.tally.failed - kept.of(part) <= not_kept) { return none }
  }

  failures
}

// Returns true if each of these parts is in a group, and all the rest of that group is here too.
fn fits_saved_groups<Part: Key + Copy + Owned>(
  parts: [Part],
  groups: [SavedGroup<Part>],
  histories: Map<Part, History>,
) -> Bool {
  proved require is_loaded(histories, groups, groups.size, [])
  claim never panics
  claim result == is_made_of(parts, groups)
  claim if result { is_union_of_groups(parts, histories) }

  involved = Set.of(parts)
  for part in involved {
    invariant every done in parts {
      _rest.has(done) or is_with_its_group(done, parts, groups, histories)
    }

    history = histories.get(part) else return false
    group = groups[index_for_label(history.label)].parts

    // Only its first part checks the whole group, so a large one isn't read again for each part.
    if not involved.has(group[0]) { return false }
    if part == group[0] and not group.all(other => involved.has(other)) { return false }
  }

  proof whole_by_first_parts(parts, groups, histories)
  true
}
