// Gives the parts of some evidence new names.

part of ochiai

// The rule that was given to `renamed` gives these parts one name, though some run separates them.
pub data NameClash<Part> { a: Part, b: Part }

pub NameClash<Part> is Shown {
  fn text(self) -> Text {
    "the rule gives one name to two parts that weren't in the same runs"
  }
}

// Returns evidence of the same kind and the same runs, with each part under the name that the rule
// gives it. The rule is only called on parts that were in some run.
//
// Parts that were in the same runs may be given one name, and become one part. It fails if two that
// weren't are, since the evidence doesn't say how many runs had both.
pub fn Evidence.renamed<Part: Key + Copy + Owned, Name: Key + Copy + Owned>(
  self,
  rule: pure fn(Part) -> Name,
) -> Evidence<Name> fails NameClash<Part> {
  var histories = Map<Name, History>()
  for part, history in @histories {
    name = rule(part)
    if histories.get_or_insert(name, history).label != history.label {
      earlier = @histories.keys().first_where(other => rule(other) == name)
        else panic("some part has that name")
      fail NameClash { a: earlier, b: part }
    }
  }

  Evidence {
    total: @total,
    keeps_failures: @keeps_failures,
    failures: @failures.renamed(rule, histories),
    histories,
    next_label: @next_label,
  }
}
