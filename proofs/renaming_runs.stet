// Lemmas for the laws about renaming in proved.stet.

part of proved

proof fn was_in_a_run(evidence: Evidence<Int>, runs: [Run], part: Int) {
  require describes(evidence, runs)
  claim (evidence.tally_of(part).runs() > 0) == runs.any(run => run.parts.has(part))
}

// True if each new name has the counts and the group of its parts, and no other name is known.
spec fn has_moved(batch: Evidence<Int>, renamed: Evidence<Int>, names: Map<Int, Int>) -> Bool {
  renamed.total == batch.total
    and (every a: Int {
      if batch.tally_of(a).runs() > 0 {
        renamed.tally_of(name_of(a, names)) == batch.tally_of(a) and every b: Int {
          if batch.tally_of(b).runs() > 0 {
            renamed.separates(name_of(a, names), name_of(b, names)) == batch.separates(a, b)
          }
        }
      }
    })
    and every name: Int {
      renamed.tally_of(name).runs() == 0 or any part: Int {
        batch.tally_of(part).runs() > 0 and name_of(part, names) == name
      }
    }
}

// Returns a part that was in just the runs that have this name, if any does.
spec fn part_named(runs: [Run], names: Map<Int, Int>, name: Int) -> Int? {
  claim if result is some(part) {
    name_of(part, names) == name and runs.any(run => run.parts.has(part))
  } else {
    every run in runs {
      every part in run.parts { name_of(part, names) != name }
    }
  }

  run = try runs.first_where(run => run.parts.any(part => name_of(part, names) == name))
  run.parts.first_where(part => name_of(part, names) == name)
}

proof fn name_stands_for_part(
  batch: Evidence<Int>,
  renamed: Evidence<Int>,
  runs: [Run],
  names: Map<Int, Int>,
  name: Int,
) {
  require describes(batch, runs), has_moved(batch, renamed, names)
  claim if part_named(runs, names, name) is some(part) {
    batch.tally_of(part).runs() > 0
      and every run in runs { run.renamed(names).parts.has(name) == run.parts.has(part) }
  } else {
    renamed.tally_of(name).runs() == 0
      and every run in runs { not run.renamed(names).parts.has(name) }
  }

  prove every part: Int {
    (batch.tally_of(part).runs() > 0) == runs.any(run => run.parts.has(part))
  }

  if part_named(runs, names, name) is some(part) {
    prove every run in runs {
      every other in run.parts {
        if name_of(other, names) == name { run.parts.has(part) }
      }
    } by {
      if name_of(other, names) == name { prove not batch.separates(other, part) }
    }
  }
}

proof fn renaming_describes(
  batch: Evidence<Int>,
  renamed: Evidence<Int>,
  runs: [Run],
  names: Map<Int, Int>,
) {
  require describes(batch, runs), has_moved(batch, renamed, names)
  claim describes(renamed, runs.map(run => run.renamed(names)))

  after = runs.map(run => run.renamed(names))
  prove every name: Int {
    renamed.tally_of(name).failed
        == after.count(run => run.outcome == :failed and run.parts.has(name))
      and renamed.tally_of(name).passed
        == after.count(run => run.outcome == :passed and run.parts.has(name))
  } by {
    name_has_its_counts(batch, renamed, runs, names, name)
  }

  prove every a: Int {
    every b: Int {
      renamed.separates(a, b) == after.any(run => run.parts.has(a) != run.parts.has(b))
    }
  } by {
    names_are_separated(batch, renamed, runs, names, a, b)
  }
}

proof fn name_has_its_counts(
  batch: Evidence<Int>,
  renamed: Evidence<Int>,
  runs: [Run],
  names: Map<Int, Int>,
  name: Int,
) {
  require describes(batch, runs), has_moved(batch, renamed, names)

  spec after = runs.map(run => run.renamed(names))
  claim renamed.tally_of(name).failed
    == after.count(run => run.outcome == :failed and run.parts.has(name))
  claim renamed.tally_of(name).passed
    == after.count(run => run.outcome == :passed and run.parts.has(name))

  name_stands_for_part(batch, renamed, runs, names, name)
  if part_named(runs, names, name) is some(part) {
    count_after(
      runs,
      names,
      run => run.outcome == :failed and run.parts.has(name),
      run => run.outcome == :failed and run.parts.has(part),
    )
    count_after(
      runs,
      names,
      run => run.outcome == :passed and run.parts.has(name),
      run => run.outcome == :passed and run.parts.has(part),
    )
  }
}

proof fn count_after(
  runs: [Run],
  names: Map<Int, Int>,
  new_test: fn(Run) -> Bool,
  old_test: fn(Run) -> Bool,
) {
  require every run in runs { new_test(run.renamed(names)) == old_test(run) }
  claim runs.map(run => run.renamed(names)).count(new_test) == runs.count(old_test)
}

proof fn names_are_separated(
  batch: Evidence<Int>,
  renamed: Evidence<Int>,
  runs: [Run],
  names: Map<Int, Int>,
  a: Int,
  b: Int,
) {
  require describes(batch, runs), has_moved(batch, renamed, names)
  claim renamed.separates(a, b)
    == runs.map(run => run.renamed(names)).any(run => run.parts.has(a) != run.parts.has(b))

  name_stands_for_part(batch, renamed, runs, names, a)
  name_stands_for_part(batch, renamed, runs, names, b)
  prove every run in runs {
    if run.renamed(names).parts.has(a) != run.renamed(names).parts.has(b) {
      renamed.separates(a, b)
    }
  }

  if not renamed.separates(a, b) { return }

  // Finds a run that has just one of them.
  found = match (part_named(runs, names, a), part_named(runs, names, b)) {
    (some(x), some(y)) => { runs.find_where(run => run.parts.has(x) != run.parts.has(y)) }
    (some(x), none) | (none, some(x)) => runs.find_where(run => run.parts.has(x))
    (none, none) => none
  }

  prove found is not none
  if found is some(at) {
    prove runs[at].renamed(names).parts.has(a) != runs[at].renamed(names).parts.has(b)
    prove runs.map(run => run.renamed(names))[at] == runs[at].renamed(names)
  }
}

// True if naming these parts is like naming those new names.
spec fn stand_for(parts: [Int], named: [Int], batch: Evidence<Int>, names: Map<Int, Int>) -> Bool {
  (every part in parts {
    batch.tally_of(part).runs() > 0 and named.has(name_of(part, names))
  })
    and every other: Int {
      if batch.tally_of(other).runs() > 0 and named.has(name_of(other, names)) {
        any part in parts { name_of(part, names) == name_of(other, names) }
      }
    }
}

spec fn has_moved_failures(
  batch: Evidence<Int>,
  renamed: Evidence<Int>,
  names: Map<Int, Int>,
) -> Bool {
  every named: List<Int> {
    every parts: List<Int> {
      if stand_for(parts, named, batch, names) {
        renamed.failures_left(named) == batch.failures_left(parts) and every part: Int {
          if batch.tally_of(part).runs() > 0 {
            renamed.failures_left_with(named, name_of(part, names))
              == batch.failures_left_with(parts, part)
          }
        }
      }
    }
  }
}

// `given` is the Map that `renamed` makes of the rule's answers.
spec fn follows(given: Map<Int, Int>, names: Map<Int, Int>, batch: Evidence<Int>) -> Bool {
  (every part: Int { given.has(part) == (batch.tally_of(part).runs() > 0) })
    and every part, name in given { name == name_of(part, names) }
}

proof fn failures_have_moved(
  batch: Evidence<Int>,
  renamed: Evidence<Int>,
  names: Map<Int, Int>,
  given: Map<Int, Int>,
) {
  require batch.is_renamed_as(renamed, given), follows(given, names, batch)
  claim has_moved_failures(batch, renamed, names)

  prove every named: List<Int> {
    every parts: List<Int> {
      if stand_for(parts, named, batch, names) { ochiai.stand_for(parts, named, given) }
    }
  }
}

proof fn names_stand_for_parts(
  batch: Evidence<Int>,
  renamed: Evidence<Int>,
  runs: [Run],
  names: Map<Int, Int>,
  named: List<Int>,
  parts: [Int],
) {
  require describes(batch, runs), has_moved(batch, renamed, names)
  require parts == named.filter_map(name => part_named(runs, names, name))
  claim stand_for(parts, named, batch, names)
  claim every run in runs {
    run.renamed(names).is_failure_left(named) == run.is_failure_left(parts)
  }

  prove every name in named {
    every run in runs {
      run.renamed(names).parts.has(name)
        == (part_named(runs, names, name) is some(part) and run.parts.has(part))
    }
  } by {
    name_stands_for_part(batch, renamed, runs, names, name)
  }
}

proof fn renaming_keeps(
  batch: Evidence<Int>,
  renamed: Evidence<Int>,
  runs: [Run],
  names: Map<Int, Int>,
) {
  require describes(batch, runs), keeps(batch, runs), renamed.failures_not_kept() == 0
  require has_moved(batch, renamed, names), has_moved_failures(batch, renamed, names)
  claim keeps(renamed, runs.map(run => run.renamed(names)))

  after = runs.map(run => run.renamed(names))
  prove every named: List<Int> {
    renamed.failures_left(named) == after.count(run => run.is_failure_left(named))
      and every name: Int {
        renamed.failures_left_with(named, name)
          == after.count(run => run.is_failure_left(named) and run.parts.has(name))
      }
  } by {
    parts = named.filter_map(name => part_named(runs, names, name))
    names_stand_for_parts(batch, renamed, runs, names, named, parts)
    prove renamed.failures_left(named) == batch.failures_left(parts)
    prove every name: Int {
      renamed.failures_left_with(named, name)
        == after.count(run => run.is_failure_left(named) and run.parts.has(name))
    } by {
      name_stands_for_part(batch, renamed, runs, names, name)
      prove renamed.failures_left_with(named, name)
        == if part_named(runs, names, name) is some(part) {
          batch.failures_left_with(parts, part)
        } else {
          0
        }
    }
  }
}
