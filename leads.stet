// Gives a short list of where to look, in which each lead explains failures that the others didn't.

part of ochiai

// The top group of what was left, and then each group that tied with it and was in the very same
// failures left. They have the counts of that step, so they all have the same tally.
pub data Lead<Part> { groups: List<Group<Part>> } where groups.size > 0

// Returns how many failures involved this lead and no earlier one.
pub fn Lead.explains(self) -> Count { @groups[0].tally.failed }

pub fn Lead.passes(self) -> Count { @groups[0].tally.passed }

// Returns its score once the earlier leads' failures had been set aside.
pub fn Lead.score(self) -> F64 { @groups[0].score() }

// The failures that no lead explains are those that involved no parts.
pub data Leads<Part> { leads: List<Lead<Part>>, unexplained: Count }

// The first lead is the top group of the ranking. Its failures are set aside, the next lead is the
// top group of what's left, and so on, until no failure left involves any part.
//
// It fails if some failed run wasn't kept.
pub fn Evidence.leads<Part: Key + Copy + Owned + Ordered>(self) -> Leads<Part>
    fails FailuresNotKept {
  @check_failures_kept()
  @leads_among(@parts_in_order())
}

// Like `leads`, but orders the parts by a key, and refuses the keys that `ranking_by` does.
pub fn Evidence.leads_by<Part: Key + Copy + Owned, K: Ordered>(
  self,
  key: pure fn(Part) -> K,
) -> Leads<Part> fails FailuresNotKept | AmbiguousOrder<Part> {
  @check_failures_kept()
  @leads_among(@parts_in_order_by(key))
}

// `parts` is all the parts, in the user's order.
fn Evidence.leads_among(self, parts: [Part]) -> Leads<Part> {
  proved require @is_listed_by(parts)

  groups = @grouped(parts)

  // A failure has all of a group or none of it, so the first part stands for the group.
  var number_of = Map<Part, Size>()
  for number, group in groups { number_of[group.parts[0]] = number }
  failures = @failures.runs.map((involved, times) => explaining.Failure {
    groups: involved.filter_map(part => number_of.get(part)),
    times,
  })

  explanation = explaining.explain(groups.map(group => group.tally), failures)
  leads = explanation.steps.map(step => Lead {
    groups: step.groups.map(number => Group {
      parts: groups[number].parts,
      tally: step.tally,
      all_failures: step.all_failures,
    }),
  })

  Leads { leads, unexplained: explanation.unexplained }
}
