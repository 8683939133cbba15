// Lets evidence be written as JSON or bytes, so that batches from several processes can be merged.
// Labels mean nothing outside one Evidence, so it's saved as its groups. saved_form.stet has the
// layout.
//
// Users' projects keep a copy of the code that runs here, and stop compiling if it's reshaped. Only
// comments, claims and proofs can change freely (RELEASING.md).

part of ochiai

pub Evidence<Part: Key + Copy + Owned> is StandIn {
  rejection = "must list each part once, with at least one run and no more than the total, "
    + "and in one group with any that the counts show were in the same runs, "
    + "and any kept failures must be of whole groups and agree with the counts"

  fn stand_in(self) -> SavedEvidence<Part> {
    claim never panics
    claim result.is_valid() and @is_saved_as(result)

    parts = @histories.keys()
    groups = @grouped(parts)
    var entries =
      groups.map(group => SavedGroup { parts: group.parts, tally: SavedTally(group.tally) })
    spec listed = entries
    proof @grouping_is_disjoint(groups, parts)
    prove every at, group in listed {
      group.parts == groups[at].parts and group.tally.says(groups[at].tally)
    }

    prove are_valid_groups(listed, SavedTally(@total))
    prove @has_groups(listed)  // The two lemmas below both start from this.
    proof @saved_groups_have_no_split(listed)

    if @keeps_failures {
      kept = @saved_failures()
      proof @saved_failures_are_valid(listed, kept)
      entries.push(SavedGroup.of_failures([], 0))  // The divider.
      spec after = kept
      entries.append(kept)
      prove entries[listed.size + 1..] == after  // These will be its `failure_entries()`.
    }

    saved = SavedEvidence { total: SavedTally(@total), groups: entries }

    // No group looks like the divider, so a reader finds just these groups.
    prove saved.group_count() == listed.size and saved.own_groups() == listed
    saved
  }

  fn from_stand_in(take saved: SavedEvidence<Part>) -> Evidence<Part>? {
    claim never panics
    claim (result is not none) == saved.is_valid()
    claim if result is some(evidence) { evidence.is_saved_as(saved) }

    // First, the groups are the entries before the divider, or all of them if there's none.
    total = saved.total.counts()
    divider = saved.groups.find_where(entry => entry.is_divider())
    groups = saved.groups[..divider else saved.groups.size]
    prove groups == saved.own_groups()

    // Next, each group is checked and labeled. Labels count up from 1 in the order of the groups,
    // so `groups[label - 1]` is a part's group, until more runs are added.
    var histories = Map<Part, History>(), label = unseen + 1
    for index, group in groups {
      invariant label == index + 1
      invariant is_loaded(histories, groups, index, [])

      // Every group so far has passed the checks below.
      invariant every done in groups[..index] { done.is_valid(saved.total) }

      counts = group.tally.counts()
      if counts.runs() == 0 or not counts.is_within(total) { return none }
      for at, part in group.parts {
        invariant is_loaded(histories, groups, index, group.parts[..at])
        invariant has_no_repeats(group.parts[..at])

        if histories.has(part) { return none }
        histories[part] = History { tally: counts, label }
      }

      label += 1
    }

    if splits_a_group(groups, saved.total) { return none }

    // Last, the entries after the divider have to agree with those groups.
    failures = match divider {
      some(at) => try load_failures(saved.groups[at + 1..], saved.total, groups, histories)
      none => Failures<Part>.new()
    }

    keeps_failures = divider is not none
    Evidence { total, keeps_failures, histories, next_label: label, failures }
  }
}

// Returns true if two groups have parts, and counts that show that they were in the same runs.
fn splits_a_group<Part>(groups: [SavedGroup<Part>], total: SavedTally) -> Bool {
  claim never panics
  claim result == not has_no_split(groups, total)

  var seen = List<SavedTally>()  // At most four different counts can be all or none.
  for at, group in groups {
    // Nothing so far is split, and `seen` has just the counts so far that are all or none.
    invariant has_no_split(groups[..at], total)
    invariant every counts in seen {
      any done in groups[..at] { done.parts.size > 0 and done.tally == counts }
    }

    invariant every done in groups[..at] {
      if done.parts.size > 0 and done.tally.is_all_or_none_of(total) { seen.has(done.tally) }
    }

    if group.parts.is_empty() or not group.tally.is_all_or_none_of(total) { continue }
    if seen.has(group.tally) { return true }
    seen.push(group.tally)
  }

  false
}

// Returns the entries that follow the divider. The failures that weren't kept follow from the
// total, but unless they're listed too, a run that was lost from the batch would pass for one of
// them.
fn Evidence.saved_failures(self) -> List<SavedGroup<Part>> {
  claim @has_failures(result)

  kept = @failures.runs.map((parts, times) => SavedGroup.of_failures(parts, times))
  spec runs = kept
  prove are_saved_as(@failures, runs)
  var entries: List<SavedGroup<Part>> = [SavedGroup.of_failures([], @failures_not_kept())]
  entries.append(kept)
  entries
}

// Returns none unless the entries after the divider agree with the groups, which have been loaded.
fn load_failures<Part: Key + Copy + Owned>(
  entries: [SavedGroup<Part>],
  total: SavedTally,
  groups: [SavedGroup<Part>],
  histories: Map<Part, History>,
) -> Failures<Part>? {
  proved require is_loaded(histories, groups, groups.size, [])
  claim never panics
  claim (result is not none) == are_valid_failures(entries, total, groups)
  claim if result is some(kept) {
    are_saved_as(kept, kept_in(entries))
      and kept.count <= total.failed
      and are_counted_in(kept, total.counts(), histories)
      and failures_respect_groups(kept, histories)
  }

  // The first entry counts the failures that weren't kept, and each of the rest is one that was.
  first = try entries.first()
  if not first.parts.is_empty() or entries.any(entry => entry.tally.passed > 0) { return none }
  not_kept = first.tally.failed
  runs = entries[1..]

  var failures = Failures<Part>.new()
  for at, run in runs {
    invariant failures.count <= total.failed and are_saved_as(failures, runs[..at])
    invariant every done in runs[..at] { is_made_of(done.parts, groups) }
    invariant failures_respect_groups(failures, histories)

    // Once the runs so far come to more than the total, all of them must too.
    prove runs[..at].sum(done => done.tally.failed) + run.tally.failed
      <= runs.sum(each => each.tally.failed)
    if run.tally.failed > total.failed - failures.count { return none }
    if not has_whole_groups(run.parts, groups, histories) { return none }
    spec earlier = failures
    failures.add(run.parts, run.tally.failed, histories)
    proof adding_keeps_groups_whole(failures, earlier, run.parts, histories)
  }

  if not_kept != total.failed - failures.count { return none }

  // A part may have been in any number of the failures that weren't kept.
  kept = failures.counts_without([])
  prove every part: Part {
    kept.of(part) == failures.count_with(part) and kept.of(part) == times_with(runs, part)
  }

  for part, history in histories {
    // A history has the counts of its part's saved group, which is what the rule is about.
    spec group = groups[index_for_label(history.label)]
    prove group.parts.has(part) and group.tally.failed == history.tally.failed
    if not (0 <= history.tally.failed - kept.of(part) <= not_kept) { return none }
  }

  failures
}

// Returns true if each of these parts is in a group, and all the rest of that group is here too.
fn has_whole_groups<Part: Key + Copy + Owned>(
  parts: [Part],
  groups: [SavedGroup<Part>],
  histories: Map<Part, History>,
) -> Bool {
  proved require is_loaded(histories, groups, groups.size, [])
  claim never panics
  claim result == is_made_of(parts, groups)
  claim if result { is_union_of_groups(parts, histories) }

  involved = Set.of(parts)
  for part in involved {
    invariant every done in parts {
      _rest.has(done) or is_with_its_group(done, parts, groups, histories)
    }

    // The groups have just been loaded, which labeled the first of them 1, the next 2, and so on.
    history = histories.get(part) else return false
    group = groups[history.label - 1].parts

    // Only its first part checks the whole group, so a large one isn't read again for each part.
    if not involved.has(group[0]) { return false }
    if part == group[0] and not group.all(other => involved.has(other)) { return false }
  }

  proof whole_by_first_parts(parts, groups, histories)
  true
}
