// Lemmas for the claims in leads.stet.

part of ochiai

// True if each failure lists the numbers of the groups that the same kept run involved.
spec fn are_numbered<Part: Key + Copy + Owned>(
  failures: [explaining.Failure],
  runs: [MapEntry<List<Part>, Count>],
  groups: [Group<Part>],
) -> Bool {
  failures.size == runs.size and every at, failure in failures {
    failure.times == runs[at].value and is_numbered(failure.groups, runs[at].key, groups)
  }
}

spec fn is_numbered<Part: Key>(numbers: [Size], parts: [Part], groups: [Group<Part>]) -> Bool {
  has_no_repeats(numbers)
    and (every number in numbers { number < groups.size })
    and every number, group in groups {
      group.parts.size > 0 and numbers.has(number) == parts.has(group.parts[0])
    }
}

proof fn Evidence.numbering_keeps_counts(
  self,
  failures: [explaining.Failure],
  groups: [Group<Part>],
  tallies: [Tally],
) {
  require @failures.count == @total.failed,
    are_numbered(failures, @failures.runs.entry_list(), groups)
  require tallies.size == groups.size
  require every number, group in groups {
    group.parts.size > 0 and tallies[number] == @tally_of(group.parts[0])
  }

  claim explaining.are_counts_of(tallies, failures)
  claim failures.sum(failure => failure.times) == @total.failed

  prove every number in 0..groups.size {
    failures.sum(failure => if failure.groups.has(number) { failure.times } else { 0 })
      == @failures.count_with(groups[number].parts[0])
  }
}

// True if these are the first parts of the groups with these numbers.
spec fn are_first_parts<Part: Key>(named: [Part], numbers: [Size], groups: [Group<Part>]) -> Bool {
  named.size == numbers.size and every at, number in numbers {
    number < groups.size and groups[number].parts.size > 0 and named[at] == groups[number].parts[0]
  }
}

// True if `groups` has all the groups in order, and the other two are their counts and failures.
spec fn Evidence.is_numbered_as(
  self,
  groups: [Group<Part>],
  tallies: [Tally],
  failures: [explaining.Failure],
  parts: [Part],
) -> Bool {
  @is_grouping(groups, (a, b) => is_earlier(parts, a, b))
    and start_in_order(groups, (a, b) => is_earlier(parts, a, b))
    and tallies.size == groups.size
    and (every number, group in groups { @has_counts(group) and tallies[number] == group.tally })
    and are_numbered(failures, @failures.runs.entry_list(), groups)
}

proof fn numbering_keeps_what_is_left<Part: Key + Copy + Owned>(
  kept: Failures<Part>,
  groups: [Group<Part>],
  failures: [explaining.Failure],
  named: [Part],
  numbers: [Size],
  number: Size,
  part: Part,
) {
  require are_numbered(failures, kept.runs.entry_list(), groups),
    are_first_parts(named, numbers, groups)
  require number < groups.size, groups[number].parts.first() == part
  claim explaining.count_left_with(failures, numbers, number) == kept.left_with(named, part)
}

proof fn numbering_keeps_all_left<Part: Key + Copy + Owned>(
  kept: Failures<Part>,
  groups: [Group<Part>],
  failures: [explaining.Failure],
  named: [Part],
  numbers: [Size],
) {
  require are_numbered(failures, kept.runs.entry_list(), groups),
    are_first_parts(named, numbers, groups)
  claim every at, failure in failures {
    is_left(failure.groups, numbers) == is_left(kept.runs.entry_list()[at].key, named)
  }

  claim explaining.count_left(failures, numbers) == kept.left(named)
}

// True if what's left of each part is what's left of its numbered group, or nothing if it has none.
spec fn Evidence.leaves_as_numbered(
  self,
  named: [Part],
  numbers: [Size],
  groups: [Group<Part>],
  failures: [explaining.Failure],
) -> Bool {
  @failures_left(named) == explaining.count_left(failures, numbers)
    and (every number, group in groups {
      every part in group.parts {
        @failures_left_with(named, part) == explaining.count_left_with(failures, numbers, number)
      }
    })
    and every part: Part {
      if @tally_of(part).runs() == 0 { @failures_left_with(named, part) == 0 }
    }
}

proof fn Evidence.numbering_leaves_the_same(
  self,
  named: [Part],
  numbers: [Size],
  groups: [Group<Part>],
  failures: [explaining.Failure],
) {
  require every group in groups { @is_group(group) }
  require are_numbered(failures, @failures.runs.entry_list(), groups),
    are_first_parts(named, numbers, groups)
  claim @leaves_as_numbered(named, numbers, groups, failures)

  numbering_keeps_all_left(@failures, groups, failures, named, numbers)
  prove every number, group in groups {
    every part in group.parts {
      @failures_left_with(named, part) == explaining.count_left_with(failures, numbers, number)
    }
  } by {
    numbering_keeps_what_is_left(
      @failures,
      groups,
      failures,
      named,
      numbers,
      number,
      group.parts[0],
    )
    @groups_share_what_is_left(named, part, group.parts[0])
  }

  prove every part: Part {
    0 <= @failures_left_with(named, part) <= @failures.count_with(part)
  }
}

// True if this lead has the step's groups and counts.
spec fn is_lead_for<Part: Key>(
  lead: Lead<Part>,
  step: explaining.Step,
  groups: [Group<Part>],
) -> Bool {
  lead.groups.size == step.groups.size and every at, group in lead.groups {
    step.groups[at] < groups.size
      and group.parts == groups[step.groups[at]].parts
      and group.tally == step.tally
      and group.all_failures == step.all_failures
  }
}

proof fn Evidence.step_gives_lead(
  self,
  lead: Lead<Part>,
  step: explaining.Step,
  named: [Part],
  later: [Part],
  numbers: [Size],
  later_numbers: [Size],
  groups: [Group<Part>],
  tallies: [Tally],
  failures: [explaining.Failure],
  parts: [Part],
) {
  require @is_numbered_as(groups, tallies, failures, parts), is_lead_for(lead, step, groups)
  require are_first_parts(named, numbers, groups), are_first_parts(later, later_numbers, groups)
  require explaining.is_step(step, numbers, later_numbers, tallies, failures)
  claim @is_lead(lead, named, later, (a, b) => is_earlier(parts, a, b))

  @numbering_leaves_the_same(named, numbers, groups, failures)
  @numbering_leaves_the_same(later, later_numbers, groups, failures)
  prove step.tally.failed > 0 and step.all_failures == @failures_left(named)

  prove every at, group in lead.groups {
    @is_group(group)
      and @has_counts_without(named, group)
      and group.parts.strictly_sorted((a, b) => is_earlier(parts, a, b))
  } by {
    prove explaining.is_tally_left(step.tally, step.groups[at], numbers, tallies, failures)
  }

  prove lead.groups.strictly_sorted(
    (a, b) => starts_before(a, b, (x, y) => is_earlier(parts, x, y))
  )

  top = lead.groups[0]
  prove every part: Part {
    every counts: Tally {
      if @is_tally_without(named, part, counts) {
        top.tally.outscores(counts)
          or not (counts.outscores(top.tally) or is_earlier(parts, part, top.parts[0]))
      }
    }
  } by {
    if groups.find_where(group => group.parts.has(part)) is some(number) {
      prove explaining.is_tally_left(counts, number, numbers, tallies, failures)
      prove not counts.outscores(step.tally)
        and (number >= step.groups[0] or step.tally.outscores(counts))
      prove not is_earlier(parts, part, groups[number].parts[0])
    } else {
      prove counts.failed == 0
    }
  }

  // The step has a group just when the lead should have its parts. The next two follow from this.
  prove every number, group in groups {
    every part in group.parts {
      step.groups.has(number)
        == (@is_tally_without(named, part, step.tally) and @failures_left_with(later, part) == 0)
    }
  }

  prove every part: Part {
    if any group in lead.groups { group.parts.has(part) } {
      @is_tally_without(named, part, top.tally) and @failures_left_with(later, part) == 0
    }
  } by {
    if lead.groups.find_where(group => group.parts.has(part)) is some(at) {
      prove step.groups.has(step.groups[at]) and groups[step.groups[at]].parts.has(part)
    }
  }

  prove every part: Part {
    if @is_tally_without(named, part, top.tally) and @failures_left_with(later, part) == 0 {
      any group in lead.groups { group.parts.has(part) }
    }
  } by {
    if groups.find_where(group => group.parts.has(part)) is some(number) {
      if step.groups.find(number) is some(at) { prove lead.groups[at].parts.has(part) }
    }
  }
}

proof fn Evidence.steps_give_leads(
  self,
  answer: Leads<Part>,
  steps: [explaining.Step],
  groups: [Group<Part>],
  tallies: [Tally],
  failures: [explaining.Failure],
  parts: [Part],
) {
  require @is_numbered_as(groups, tallies, failures, parts),
    explaining.are_steps(steps, tallies, failures)
  require answer.leads.size == steps.size,
    every at, lead in answer.leads { is_lead_for(lead, steps[at], groups) }
  require answer.unexplained == explaining.count_left(failures, explaining.tops_of(steps))
  require every number: Size {
    if number < tallies.size {
      explaining.count_left_with(failures, explaining.tops_of(steps), number) == 0
    }
  }

  claim @are_leads(answer, (a, b) => is_earlier(parts, a, b))

  named = first_parts(answer.leads)
  numbers = explaining.tops_of(steps)
  prove are_first_parts(named, numbers, groups)
  prove every at, lead in answer.leads {
    @is_lead(lead, named[..at], named[..at + 1], (a, b) => is_earlier(parts, a, b))
  } by {
    @step_gives_lead(
      lead,
      steps[at],
      named[..at],
      named[..at + 1],
      numbers[..at],
      numbers[..at + 1],
      groups,
      tallies,
      failures,
      parts,
    )
  }

  @numbering_leaves_the_same(named, numbers, groups, failures)
  prove every part: Part { @failures_left_with(named, part) == 0 }
}

// Leads by the parts' positions in a list are also leads by any order that the list is sorted in.
proof fn Evidence.leads_by_any_order_of(
  self,
  parts: [Part],
  answer: Leads<Part>,
  before: fn(Part, Part) -> Bool,
) {
  require @is_listed_by(parts), parts.strictly_sorted(before)
  require is_asymmetric(before)
  require @are_leads(answer, (a, b) => is_earlier(parts, a, b))
  claim @are_leads(answer, before)

  named = first_parts(answer.leads)
  prove every at, lead in answer.leads { @is_lead(lead, named[..at], named[..at + 1], before) } by {
    @lead_by_any_order_of(parts, lead, named[..at], named[..at + 1], before)
  }
}

proof fn Evidence.lead_by_any_order_of(
  self,
  parts: [Part],
  lead: Lead<Part>,
  named: [Part],
  later: [Part],
  before: fn(Part, Part) -> Bool,
) {
  require @is_listed_by(parts), parts.strictly_sorted(before)
  require is_asymmetric(before)
  require @is_lead(lead, named, later, (a, b) => is_earlier(parts, a, b))
  claim @is_lead(lead, named, later, before)

  prove every a in parts {
    every b in parts { is_earlier(parts, a, b) == before(a, b) }
  }

  prove every group in lead.groups {
    every part in group.parts { parts.has(part) }
  }

  prove every group in lead.groups { group.parts.strictly_sorted(before) }
  prove every part: Part {
    0 <= @failures_left_with(named, part) <= @failures.count_with(part)
  }

  prove every part: Part { parts.has(part) or @failures_left_with(named, part) == 0 }
  prove @is_top(lead.groups[0], named, before)
}
