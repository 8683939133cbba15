// What correct leads are, for the claims in leads.stet. `before` is the user's order of parts.

part of ochiai

// True if each lead follows from those before it, and no failure left at the end involves a part.
pub spec fn Evidence.are_leads(self, answer: Leads<Part>, before: fn(Part, Part) -> Bool) -> Bool {
  named = first_parts(answer.leads)
  (every at, lead in answer.leads { @is_lead(lead, named[..at], named[..at + 1], before) })
    and answer.unexplained == @failures_left(named)
    and every part: Part { @failures_left_with(named, part) == 0 }
}

// True if no failure is lost or counted twice.
pub spec fn Leads.counts_each_of(self, all_failures: Int) -> Bool {
  @leads.sum(lead => lead.explains()) + @unexplained == all_failures
}

// Naming these sets aside the leads' failures.
pub spec fn first_parts<Part: Key + Copy + Owned>(leads: [Lead<Part>]) -> [Part] {
  leads.map(lead => lead.groups[0].parts[0])
}

// True if this is the lead to give after the `named` parts. `later` has its own first part too.
spec fn Evidence.is_lead(
  self,
  lead: Lead<Part>,
  named: [Part],
  later: [Part],
  before: fn(Part, Part) -> Bool,
) -> Bool {
  top = lead.groups[0]
  top.tally.failed > 0
    and (every group in lead.groups {
      @is_group(group) and @has_counts_without(named, group) and group.parts.strictly_sorted(before)
    })
    and lead.groups.strictly_sorted((a, b) => starts_before(a, b, before))
    and @is_top(top, named, before)
    // A part was in the very same failures left if it had as many, and these were all of them.
    and every part: Part {
      (any group in lead.groups { group.parts.has(part) })
        == (@is_tally_without(named, part, top.tally) and @failures_left_with(later, part) == 0)
    }
}

// True if no part has a higher score in what's left, or ties and comes earlier.
spec fn Evidence.is_top(
  self,
  top: Group<Part>,
  named: [Part],
  before: fn(Part, Part) -> Bool,
) -> Bool {
  top.parts.size > 0 and every part: Part {
    every counts: Tally {
      if @is_tally_without(named, part, counts) {
        top.tally.outscores(counts)
          or not (counts.outscores(top.tally) or before(part, top.parts[0]))
      }
    }
  }
}
