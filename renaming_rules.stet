// What correctly renamed evidence is, for the claims in renaming.stet. `names` has the new name of
// each part that has been in a run.

part of ochiai

// True if these parts are given one name, though some run separates them.
spec fn Evidence.is_clash<Part: Key + Copy + Owned, Name: Key>(
  self,
  a: Part,
  b: Part,
  names: Map<Part, Name>,
) -> Bool {
  names.has(a) and names.get(a) == names.get(b) and @separates(a, b)
}

spec fn Evidence.has_no_clash<Part: Key + Copy + Owned, Name: Key>(
  self,
  names: Map<Part, Name>,
) -> Bool {
  every a, _ in names {
    every b, _ in names { not @is_clash(a, b, names) }
  }
}

// True if `renamed` says of each new name what this says of its part, and knows no other names.
spec fn Evidence.is_renamed_as<Part: Key + Copy + Owned, Name: Key + Copy + Owned>(
  self,
  renamed: Evidence<Name>,
  names: Map<Part, Name>,
) -> Bool {
  renamed.total == @total
    and renamed.keeps_failures == @keeps_failures
    and renamed.failures_not_kept() == @failures_not_kept()
    and (every part, name in names { renamed.tally_of(name) == @tally_of(part) })
    and (every a, a_name in names {
      every b, b_name in names { renamed.separates(a_name, b_name) == @separates(a, b) }
    })
    and (every name: Name {
      renamed.tally_of(name) == Tally {} or any _, given in names { given == name }
    })
    and renamed.failures.are_renamed(@failures.runs.entry_list(), names)
}
