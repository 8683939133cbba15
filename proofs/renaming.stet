// Lemmas for the claims in renaming.stet.

part of ochiai

// True if `renamed` has each of these histories under its part's new name, and no others.
spec fn are_moved<Part: Key, Name: Key>(
  histories: Map<Part, History>,
  renamed: Map<Name, History>,
  names: Map<Part, Name>,
) -> Bool {
  (every part: Part { names.has(part) == histories.has(part) })
    and (every part, name in names { renamed.get(name) == histories.get(part) })
    and every name, _ in renamed {
      any _, given in names { given == name }
    }
}

proof fn Evidence.failure_is_whole(self, parts: List<Part>) {
  require @failures.runs.has(parts)
  claim is_union_of_groups(parts, @histories)
}

// A failure has whole groups, and parts that share a name are in one. So if it has a part's new
// name, it had that very part.
proof fn Evidence.name_stands_for_part<Part: Key + Copy + Owned, Name: Key + Copy + Owned>(
  self,
  names: Map<Part, Name>,
  histories: Map<Name, History>,
  part: Part,
  name: Name,
) {
  require are_moved(@histories, histories, names), names.get(part) == name
  claim every run in @failures.runs.entry_list() {
    has_name(run.key, names, name) == run.key.has(part)
  } by {
    @failure_is_whole(run.key)
  }
}

proof fn Evidence.renaming_keeps_counts<Part: Key + Copy + Owned, Name: Key + Copy + Owned>(
  self,
  names: Map<Part, Name>,
  histories: Map<Name, History>,
  kept: Failures<Name>,
) {
  require are_moved(@histories, histories, names)
  require kept.count == @failures.count, are_renamed(kept, @failures.runs.entry_list(), names)
  claim are_counted_in(kept, @total, histories)

  prove every part, name in names { kept.count_with(name) == @failures.count_with(part) } by {
    @name_stands_for_part(names, histories, part, name)
    sum_same(
      @failures.runs.entry_list(),
      run => if has_name(run.key, names, name) { run.value } else { 0 },
      run => if run.key.has(part) { run.value } else { 0 },
    )
  }

  prove every name: Name { histories.has(name) or kept.count_with(name) == 0 } by {
    if not histories.has(name) {
      prove every run in @failures.runs.entry_list() { not has_name(run.key, names, name) }
    }
  }
}

proof fn Evidence.renaming_keeps_groups_whole<Part: Key + Copy + Owned, Name: Key + Copy + Owned>(
  self,
  names: Map<Part, Name>,
  histories: Map<Name, History>,
  kept: Failures<Name>,
) {
  require are_moved(@histories, histories, names)
  require every run, _ in kept.runs {
    any parts, _ in @failures.runs { are_names_of(run, parts, names) }
  }

  claim failures_respect_groups(kept, histories)

  prove every run, _ in kept.runs {
    every parts, _ in @failures.runs {
      if are_names_of(run, parts, names) { is_union_of_groups(run, histories) }
    }
  } by {
    if are_names_of(run, parts, names) {
      renamed_run_is_whole(run, parts, @histories, histories, names)
    }
  }
}

proof fn renamed_run_is_whole<Part: Key + Copy + Owned, Name: Key + Copy + Owned>(
  run: [Name],
  parts: [Part],
  histories: Map<Part, History>,
  renamed: Map<Name, History>,
  names: Map<Part, Name>,
) {
  require are_moved(histories, renamed, names), is_union_of_groups(parts, histories)
  require are_names_of(run, parts, names), every _, history in histories { history.label != unseen }
  claim is_union_of_groups(run, renamed)

  prove every part in parts {
    every other, name in names {
      if label_in(renamed, name) == label_in(histories, part) { parts.has(other) and run.has(name) }
    }
  }
}

proof fn Evidence.renaming_keeps_what_is_left<Part: Key + Copy + Owned, Name: Key + Copy + Owned>(
  self,
  names: Map<Part, Name>,
  histories: Map<Name, History>,
  kept: Failures<Name>,
) {
  require are_moved(@histories, histories, names)
  require are_renamed(kept, @failures.runs.entry_list(), names)
  claim @leaves_the_same_as(kept, names)

  runs = @failures.runs.entry_list()
  prove every named: List<Name> {
    every parts: List<Part> {
      if stand_for(parts, named, names) {
        kept.left(named) == @failures_left(parts) and every part, name in names {
          kept.left_with(named, name) == @failures_left_with(parts, part)
        }
      }
    }
  } by {
    if stand_for(parts, named, names) {
      @same_runs_are_left(names, histories, named, parts)
      prove every part, name in names {
        kept.left_with(named, name) == @failures_left_with(parts, part)
      } by {
        @name_stands_for_part(names, histories, part, name)
        sum_same(
          runs,
          run => if is_left_as(run.key, names, named) and has_name(run.key, names, name) {
            run.value
          } else {
            0
          },
          run => if is_left(run.key, parts) and run.key.has(part) { run.value } else { 0 },
        )
      }
    }
  }
}

proof fn Evidence.same_runs_are_left<Part: Key + Copy + Owned, Name: Key + Copy + Owned>(
  self,
  names: Map<Part, Name>,
  histories: Map<Name, History>,
  named: [Name],
  parts: [Part],
) {
  require are_moved(@histories, histories, names)
  require stand_for(parts, named, names)
  claim every run in @failures.runs.entry_list() {
    is_left_as(run.key, names, named) == is_left(run.key, parts)
  } by {
    @failure_is_whole(run.key)
  }
}
