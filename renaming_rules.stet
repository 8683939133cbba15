// What correctly renamed evidence is, for the claims in renaming.stet. `names` has the new name of
// each part that has been in a run.

part of ochiai

// True if these parts are given one name, though some run separates them.
spec fn Evidence.is_clash<Part: Key + Copy + Owned, Name: Key>(
  self,
  a: Part,
  b: Part,
  names: Map<Part, Name>,
) -> Bool {
  names.has(a) and names.get(a) == names.get(b) and @separates(a, b)
}

spec fn Evidence.has_no_clash<Part: Key + Copy + Owned, Name: Key>(
  self,
  names: Map<Part, Name>,
) -> Bool {
  every a, _ in names {
    every b, _ in names { not @is_clash(a, b, names) }
  }
}

// True if `renamed` says of each new name what this says of its part, and knows no other names.
pub spec fn Evidence.is_renamed_as<Part: Key + Copy + Owned, Name: Key + Copy + Owned>(
  self,
  renamed: Evidence<Name>,
  names: Map<Part, Name>,
) -> Bool {
  renamed.total == @total
    and renamed.keeps_failures == @keeps_failures
    and renamed.failures_not_kept() == @failures_not_kept()
    and (every part, name in names { renamed.tally_of(name) == @tally_of(part) })
    and (every a, a_name in names {
      every b, b_name in names { renamed.separates(a_name, b_name) == @separates(a, b) }
    })
    and (every name: Name {
      renamed.tally_of(name) == Tally {} or any _, given in names { given == name }
    })
    and @leaves_the_same_as(renamed.failures, names)
}

// True if naming some new names sets aside just what naming parts that have those names did.
spec fn Evidence.leaves_the_same_as<Part: Key + Copy + Owned, Name: Key + Copy + Owned>(
  self,
  kept: Failures<Name>,
  names: Map<Part, Name>,
) -> Bool {
  every named: List<Name> {
    every parts: List<Part> {
      if stand_for(parts, named, names) {
        kept.left(named) == @failures_left(parts) and every part, name in names {
          kept.left_with(named, name) == @failures_left_with(parts, part)
        }
      }
    }
  }
}

// True if these parts have just the names in `named`, apart from any that no part has.
pub spec fn stand_for<Part: Key, Name: Key>(
  parts: [Part],
  named: [Name],
  names: Map<Part, Name>,
) -> Bool {
  (every part in parts { names.get(part) is some(name) and named.has(name) })
    and every _, name in names {
      if named.has(name) { has_name(parts, names, name) }
    }
}

// True if one of these parts is given this name.
spec fn has_name<Part: Key, Name: Key>(parts: [Part], names: Map<Part, Name>, name: Name) -> Bool {
  any part in parts { names.get(part) == name }
}

spec fn are_names_of<Part: Key, Name: Key>(
  run: [Name],
  parts: [Part],
  names: Map<Part, Name>,
) -> Bool {
  every name: Name { run.has(name) == has_name(parts, names, name) }
}

// Like `is_left`, where `named` has new names.
spec fn is_left_as<Part: Key, Name: Key>(
  parts: [Part],
  names: Map<Part, Name>,
  named: [Name],
) -> Bool {
  every name in named { not has_name(parts, names, name) }
}

// True if these failures have the counts that those runs would under the new names.
spec fn are_renamed<Part: Key + Copy + Owned, Old: Key>(
  kept: Failures<Part>,
  runs: [MapEntry<List<Old>, Count>],
  names: Map<Old, Part>,
) -> Bool {
  (every name: Part {
    kept.count_with(name)
      == runs.sum(run => if has_name(run.key, names, name) { run.value } else { 0 })
  })
    and (every named: List<Part> {
      kept.left(named)
        == runs.sum(run => if is_left_as(run.key, names, named) { run.value } else { 0 })
    })
    and every named: List<Part> {
      every name: Part {
        kept.left_with(named, name)
          == runs.sum(
            run => if is_left_as(run.key, names, named) and has_name(run.key, names, name) {
              run.value
            } else {
              0
            }
          )
      }
    }
}
