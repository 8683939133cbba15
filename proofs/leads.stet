// Lemmas for the claims in leads.stet.

part of ochiai

// True if each failure lists the numbers of the groups that the same kept run involved.
spec fn are_numbered<Part: Key + Copy + Owned>(
  failures: [explaining.Failure],
  runs: [MapEntry<List<Part>, Count>],
  groups: [Group<Part>],
) -> Bool {
  failures.size == runs.size and every at, failure in failures {
    failure.times == runs[at].value and is_numbered(failure.groups, runs[at].key, groups)
  }
}

spec fn is_numbered<Part: Key>(numbers: [Size], parts: [Part], groups: [Group<Part>]) -> Bool {
  has_no_repeats(numbers)
    and (every number in numbers { number < groups.size })
    and every number, group in groups {
      group.parts.size > 0 and numbers.has(number) == parts.has(group.parts[0])
    }
}

proof fn Evidence.numbering_keeps_counts(
  self,
  failures: [explaining.Failure],
  groups: [Group<Part>],
  tallies: [Tally],
) {
  require @failures.count == @total.failed,
    are_numbered(failures, @failures.runs.entry_list(), groups)
  require tallies.size == groups.size
  require every number, group in groups {
    group.parts.size > 0 and tallies[number] == @tally_of(group.parts[0])
  }

  claim explaining.are_counts_of(tallies, failures)
  claim failures.sum(failure => failure.times) == @total.failed

  runs = @failures.runs.entry_list()
  explaining.sums_agree(failures, runs, failure => failure.times, run => run.value)
  prove every number in 0..groups.size {
    failures.sum(failure => if failure.groups.has(number) { failure.times } else { 0 })
      == @failures.count_with(groups[number].parts[0])
  } by {
    numbering_keeps_count(failures, runs, number, groups[number].parts[0])
  }
}

proof fn numbering_keeps_count<Part: Key + Copy + Owned>(
  failures: [explaining.Failure],
  runs: [MapEntry<List<Part>, Count>],
  number: Size,
  part: Part,
) {
  require failures.size == runs.size
  require every at, failure in failures {
    failure.times == runs[at].value and failure.groups.has(number) == runs[at].key.has(part)
  }

  claim failures.sum(failure => if failure.groups.has(number) { failure.times } else { 0 })
    == runs.sum(run => if run.key.has(part) { run.value } else { 0 })

  explaining.sums_agree(
    failures,
    runs,
    failure => if failure.groups.has(number) { failure.times } else { 0 },
    run => if run.key.has(part) { run.value } else { 0 },
  )
}
