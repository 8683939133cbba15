// Gives a short list of where to look, in which each lead explains failures that the others didn't.

part of ochiai

// The top group of what was left, and then each group that tied with it and was in the very same
// failures left. They have the counts of that step, so they all have the same tally.
pub data Lead<Part> { groups: List<Group<Part>> } where groups.size > 0 and groups[0].parts.size > 0

// Returns how many failures involved this lead and no earlier one.
pub fn Lead.explains(self) -> Count { @groups[0].tally.failed }

pub fn Lead.passes(self) -> Count { @groups[0].tally.passed }

// Returns its score once the earlier leads' failures had been set aside.
pub fn Lead.score(self) -> F64 { @groups[0].score() }

// The failures that no lead explains are those that involved no parts.
pub data Leads<Part> { leads: List<Lead<Part>>, unexplained: Count }

// The first lead is the top group of the ranking. Its failures are set aside, the next lead is the
// top group of what's left, and so on, until no failure left involves any part.
//
// It fails if some failed run wasn't kept.
pub fn Evidence.leads<Part: Key + Copy + Owned + Ordered>(self) -> Leads<Part>
    fails FailuresNotKept {
  claim never panics
  claim if @failures_not_kept() > 0 {
    fails FailuresNotKept(refusal) and refusal.count == @failures_not_kept()
  } else {
    succeeds
  }

  claim if succeeds {
    @are_leads(result, (a, b) => a < b) and result.counts_each_of(@total.failed)
  }

  @check_failures_kept()
  parts = @parts_in_order()
  answer = @leads_among(parts)
  proof @leads_by_any_order_of(parts, answer, (a, b) => a < b)
  answer
}

// Like `leads`, but orders the parts by a key, and refuses the keys that `ranking_by` does.
pub fn Evidence.leads_by<Part: Key + Copy + Owned, K: Ordered>(
  self,
  key: pure fn(Part) -> K,
) -> Leads<Part> fails FailuresNotKept | AmbiguousOrder<Part> {
  // Its claims are on `proved_leads_by` in key_laws.stet. RELEASING.md says why.
  @check_failures_kept()
  parts = @parts_in_order_by(key)
  proof @any_order_lists_the_parts(parts)
  @leads_among(parts)
}

// `parts` is all the parts, in the user's order.
fn Evidence.leads_among(self, parts: [Part]) -> Leads<Part> {
  proved require @is_listed_by(parts), @failures.count == @total.failed
  claim never panics
  claim @are_leads(result, (a, b) => is_earlier(parts, a, b))
    and result.counts_each_of(@total.failed)

  groups = @grouped(parts)
  tallies = groups.map(group => group.tally)
  proof @grouping_is_disjoint(groups, parts)
  failures = numbered(@failures, groups)
  proof @numbering_keeps_counts(failures, groups, tallies)

  spec all_tallies = tallies
  spec all_failures = failures
  explanation = explaining.explain(tallies, failures)
  leads = explanation.steps.map(step => lead_for(step, groups))
  answer = Leads { leads, unexplained: explanation.unexplained }
  proof @steps_give_leads(answer, explanation.steps, groups, all_tallies, all_failures, parts)
  answer
}

fn lead_for<Part: Key + Copy + Owned>(step: explaining.Step, groups: [Group<Part>]) -> Lead<Part> {
  proved require every number in step.groups {
    number < groups.size and groups[number].parts.size > 0
  }

  claim is_lead_for(result, step, groups)

  var tied = List<Group<Part>>()
  for number in step.groups {
    tied.push(Group {
      parts: groups[number].parts,
      tally: step.tally,
      all_failures: step.all_failures,
    })
  }

  Lead { groups: tied }
}

// Returns the kept failures, with the positions of their groups in place of their parts.
fn numbered<Part: Key + Copy + Owned>(
  kept: Failures<Part>,
  groups: [Group<Part>],
) -> List<explaining.Failure> {
  proved require every group in groups { group.parts.size > 0 }
  proved require every j in 0..groups.size {
    every i in 0..j { groups[i].parts[0] != groups[j].parts[0] }
  }

  claim are_numbered(result, kept.runs.entry_list(), groups)

  // A failure has all of a group or none of it, so the first part stands for the group.
  var number_of = Map<Part, Size>()
  for number, group in groups {
    invariant every done in 0..number { number_of.get(groups[done].parts[0]) == done }
    invariant every part, done in number_of { done < number and groups[done].parts[0] == part }

    number_of[group.parts[0]] = number
  }

  kept.runs.map((parts, times) => explaining.Failure {
    groups: numbers_of(parts, number_of),
    times,
  })
}

fn numbers_of<Part: Key>(parts: [Part], number_of: Map<Part, Size>) -> List<Size> {
  claim every number in result {
    any part in parts { number_of.get(part) == number }
  }

  claim every part in parts {
    if number_of.get(part) is some(number) { result.has(number) }
  }

  claim if has_no_repeats(parts) and every a, x in number_of {
    every b, y in number_of { a == b or x != y }
  } {
    has_no_repeats(result)
  }

  parts.filter_map(part => number_of.get(part))
}
