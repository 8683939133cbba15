// Lemmas for the claims in saving.stet, and what holds partway through saving and loading.

part of ochiai

// Loading labels the groups from 1, in the order that they're listed.
spec fn index_for_label(label: Int) -> Int { label - 1 }

// True if `histories` has just the groups before `index`, and these parts of that one.
spec fn is_loaded<Part: Key + Copy + Owned>(
  histories: Map<Part, History>,
  groups: [SavedGroup<Part>],
  index: Int,
  parts: [Part],
) -> Bool {
  0 <= index <= groups.size
    and (every i in 0..index {
      every part in groups[i].parts {
        histories.get(part) is some(history) and index_for_label(history.label) == i
      }
    })
    and (every part in parts {
      histories.get(part) is some(history) and index_for_label(history.label) == index
    })
    and every part, history in histories {
      own = index_for_label(history.label)
      0 <= own < groups.size
        and groups[own].tally.says(history.tally)
        and if own < index { groups[own].parts.has(part) } else { own == index and parts.has(part) }
    }
}

// Parts of different groups are separated, so their counts leave room for a run that did it.
proof fn Evidence.saved_groups_have_no_split(self, groups: [SavedGroup<Part>]) {
  require @has_groups(groups), are_valid_groups(groups, SavedTally(@total))
  claim has_no_split(groups, SavedTally(@total))

  prove every j in 0..groups.size {
    every i in 0..j { not is_split(groups[i], groups[j], SavedTally(@total)) }
  } by {
    if groups[i].parts.first() is some(a) and groups[j].parts.first() is some(b) {
      prove @separates(a, b) and @histories.has(a) and @histories.has(b)
      prove could_differ(@tally_of(a), @tally_of(b), @total)
    }
  }
}

// True if these are the entries that follow this evidence's divider.
spec fn Evidence.has_failures(self, entries: [SavedGroup<Part>]) -> Bool {
  lists_failures(entries)
    and not_kept_in(entries) == @total.failed - @failures.count
    and are_saved_as(@failures, kept_in(entries))
    and every run in kept_in(entries) { is_union_of_groups(run.parts, @histories) }
}

proof fn Evidence.saved_failures_are_valid(
  self,
  groups: [SavedGroup<Part>],
  entries: [SavedGroup<Part>],
) {
  require @has_groups(groups), @has_failures(entries)
  claim are_valid_failures(entries, SavedTally(@total), groups)

  prove every run in kept_in(entries) { is_made_of(run.parts, groups) } by {
    prove every part in run.parts { @tally_of(part) != Tally {} }
    prove every group in groups {
      every a in group.parts {
        every b in group.parts { label_in(@histories, a) == label_in(@histories, b) }
      }
    }
  }
}

// True if the first part of this one's group is among `parts`, and so are the rest if this is it.
spec fn is_with_its_group<Part: Key + Copy + Owned>(
  part: Part,
  parts: [Part],
  groups: [SavedGroup<Part>],
  histories: Map<Part, History>,
) -> Bool {
  histories.get(part) is some(history)
    and groups.get(index_for_label(history.label)) is some(group)
    and group.parts.size > 0
    and parts.has(group.parts[0])
    and if part == group.parts[0] {
      every other in group.parts { parts.has(other) }
    }
}

proof fn whole_by_first_parts<Part: Key + Copy + Owned>(
  parts: [Part],
  groups: [SavedGroup<Part>],
  histories: Map<Part, History>,
) {
  require is_loaded(histories, groups, groups.size, [])
  require every part in parts { is_with_its_group(part, parts, groups, histories) }
  claim is_made_of(parts, groups) and is_union_of_groups(parts, histories)
}

// The saved form has all that a user can ask about.
pub proof fn Evidence.saved_alike_agree(self, other: Evidence<Part>, saved: SavedEvidence<Part>) {
  require @is_saved_as(saved), other.is_saved_as(saved)
  claim @agrees_with(other)
    and @keeps_the_same_as(other)
    and @keeps_failures == other.keeps_failures

  @same_groups_agree(other, saved.own_groups())
}

proof fn Evidence.same_groups_agree(self, other: Evidence<Part>, groups: [SavedGroup<Part>]) {
  require @total == other.total, @has_groups(groups), other.has_groups(groups)
  claim @agrees_with(other)

  prove every part: Part { @tally_of(part) == other.tally_of(part) }
}
