// Gives the parts of some evidence new names.

part of ochiai

// The rule that was given to `renamed` gives these parts one name, though some run separates them.
pub data NameClash<Part> { a: Part, b: Part }

pub NameClash<Part> is Shown {
  fn text(self) -> Text {
    "the rule gives one name to two parts that weren't in the same runs"
  }
}

// Returns evidence of the same kind and the same runs, with each part under the name that the rule
// gives it. The rule is called once for each part that was in some run.
//
// Parts that were in the same runs may be given one name, and become one part. It fails if two that
// weren't are, since the evidence doesn't say how many runs had both.
pub fn Evidence.renamed<Part: Key + Copy + Owned, Name: Key + Copy + Owned>(
  self,
  rule: pure fn(Part) -> Name,
) -> Evidence<Name> fails NameClash<Part> {
  @renamed_to(@names_by(rule))
}

fn Evidence.names_by<Part: Key + Copy + Owned, Name: Key + Copy + Owned>(
  self,
  rule: pure fn(Part) -> Name,
) -> Map<Part, Name> {
  claim every part: Part { result.has(part) == @histories.has(part) }
  claim every part, name in result { name == rule(part) }

  var names = Map<Part, Name>()
  for part, _ in @histories { names[part] = rule(part) }
  names
}

// The claims are here, where they don't depend on the rule.
fn Evidence.renamed_to<Part: Key + Copy + Owned, Name: Key + Copy + Owned>(
  self,
  names: Map<Part, Name>,
) -> Evidence<Name> fails NameClash<Part> {
  proved require every part: Part { names.has(part) == @histories.has(part) }
  claim never panics
  claim succeeds == @has_no_clash(names)
  claim if fails {
    fails NameClash(clash) and @is_clash(clash.a, clash.b, names)
  }

  claim if succeeds { @is_renamed_as(result, names) }

  var histories = Map<Name, History>()
  for part, name in names {
    invariant every done, its in names {
      _rest.has(done) or histories.get(its) == @history_of(done)
    }

    invariant every given, history in histories {
      any done, its in names { its == given and @history_of(done) == history }
    }

    history = @history_of(part)
    if histories.get_or_insert(name, history).label != history.label {
      other = names.entry_list()
          .first_where(each => each.value == name and @separates(each.key, part))
        else panic("another group has that name")
      fail NameClash { a: other.key, b: part }
    }
  }

  failures = @failures.renamed(names, histories)
  proof @renaming_keeps_counts(names, histories, failures)
  proof @renaming_keeps_groups_whole(names, histories, failures)
  proof @renaming_keeps_what_is_left(names, histories, failures)
  Evidence {
    total: @total,
    keeps_failures: @keeps_failures,
    histories,
    next_label: @next_label,
    failures,
  }
}
