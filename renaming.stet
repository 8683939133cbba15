// Gives the parts of some evidence new names.

part of ochiai

// The rule that was given to `renamed` gives these parts one name, though some run separates them.
pub data NameClash<Part> { a: Part, b: Part }

pub NameClash<Part> is Shown {
  fn text(self) -> Text {
    "the rule gives one name to two parts that weren't in the same runs"
  }
}

// Returns evidence of the same kind and the same runs, with each part under the name that the rule
// gives it. The rule is called once for each part that was in some run.
//
// Parts that were in the same runs may be given one name, and become one part. It fails if two that
// weren't are, since the evidence doesn't say how many runs had both.
pub fn Evidence.renamed<Part: Key + Copy + Owned, Name: Key + Copy + Owned>(
  self,
  rule: pure fn(Part) -> Name,
) -> Evidence<Name> fails NameClash<Part> {
  // Its claims are on `renamed_to`. RELEASING.md says why.
  @renamed_to(@names_by(rule))
}

fn Evidence.names_by<Part: Key + Copy + Owned, Name: Key + Copy + Owned>(
  self,
  rule: pure fn(Part) -> Name,
) -> Map<Part, Name> {
  claim every part: Part { result.has(part) == @histories.has(part) }
  claim every part, name in result { name == rule(part) }

  var names = Map<Part, Name>()
  for part, _ in @histories { names[part] = rule(part) }
  names
}

// Gives each part the name that `names` has for it.
fn Evidence.renamed_to<Part: Key + Copy + Owned, Name: Key + Copy + Owned>(
  self,
  names: Map<Part, Name>,
) -> Evidence<Name> fails NameClash<Part> {
  proved require every part: Part { names.has(part) == @histories.has(part) }
  claim never panics
  claim succeeds == @has_no_clash(names)
  claim if fails {
    fails NameClash(clash) and @is_clash(clash.a, clash.b, names)
  }

  claim if succeeds { @is_renamed_as(result, names) }

  var histories = Map<Name, History>()
  for part, name in names {
    invariant every done, its in names {
      _rest.has(done) or histories.get(its) == @history_of(done)
    }

    invariant every given, history in histories {
      any done, its in names { its == given and @history_of(done) == history }
    }

    history = @history_of(part)
    if histories.get_or_insert(name, history).label != history.label {
      other = names.entry_list()
          .first_where(each => each.value == name and @separates(each.key, part))
        else panic("another group has that name")
      fail NameClash { a: other.key, b: part }
    }
  }

  failures = renamed_failures(@failures, names, histories)
  proof @renaming_keeps_counts(names, histories, failures)
  proof @renaming_keeps_groups_whole(names, histories, failures)
  proof @renaming_keeps_what_is_left(names, histories, failures)
  Evidence {
    total: @total,
    keeps_failures: @keeps_failures,
    histories,
    next_label: @next_label,
    failures,
  }
}

// Returns the same failures, with each part under its new name. `known` has all the new names.
fn renamed_failures<Part: Key + Copy + Owned, Name: Key + Copy + Owned, V>(
  kept: Failures<Part>,
  names: Map<Part, Name>,
  known: Map<Name, V>,
) -> Failures<Name> {
  proved require every parts, _ in kept.runs {
    every part in parts { names.get(part) is some(name) and known.has(name) }
  }

  claim never panics
  claim result.count == kept.count and are_renamed(result, kept.runs.entry_list(), names)
  claim every run, _ in result.runs {
    any parts, _ in kept.runs { are_names_of(run, parts, names) }
  }

  var renamed = Failures<Name>.new()
  for parts, times in kept.runs {
    invariant renamed.count == kept.visited(_rest.size()).sum(run => run.value)
    invariant are_renamed(renamed, kept.visited(_rest.size()), names)
    invariant every run, _ in renamed.runs {
      any earlier, _ in kept.runs { are_names_of(run, earlier, names) }
    }

    renamed.add(names_of(parts, names), times, known)
  }

  renamed
}

fn names_of<Part: Key, Name: Key + Copy + Owned>(
  parts: [Part],
  names: Map<Part, Name>,
) -> List<Name> {
  proved require every part in parts { names.has(part) }
  claim are_names_of(result, parts, names)

  parts.map(part => names.get(part) else panic("a run's parts have names"))
}
