// Shows that the rules leave no freedom. Evidence of the same runs has just one ranking, one
// ranking of what's left and one list of leads.

part of ochiai

// True if nothing that a user can ask about the runs tells these apart. Their labels, and the order
// of their maps, may differ.
pub spec fn Evidence.agrees_with(self, other: Evidence<Part>) -> Bool {
  @total == other.total
    and (every part: Part { @tally_of(part) == other.tally_of(part) })
    and every a: Part {
      every b: Part { @separates(a, b) == other.separates(a, b) }
    }
}

pub proof fn Evidence.rankings_agree(
  self,
  other: Evidence<Part>,
  ours: [Group<Part>],
  theirs: [Group<Part>],
  before: fn(Part, Part) -> Bool,
) {
  require @agrees_with(other), @is_ranking(ours, before), other.is_ranking(theirs, before)
  require is_asymmetric(before)
  claim ours == theirs

  @counts_decide_the_ranking(ours, theirs, before)
}

// True if any group that's in both lists has the same counts in each.
spec fn counts_agree<Part: Key>(ours: [Group<Part>], theirs: [Group<Part>]) -> Bool {
  every a in ours {
    every b in theirs {
      if a.parts == b.parts { a == b }
    }
  }
}

// Whatever counts the groups are given, there's just one way to rank them.
proof fn Evidence.counts_decide_the_ranking(
  self,
  ours: [Group<Part>],
  theirs: [Group<Part>],
  before: fn(Part, Part) -> Bool,
) {
  require @is_sorted_by_score(ours, before),
    @is_sorted_by_score(theirs, before),
    counts_agree(ours, theirs)
  require is_asymmetric(before)
  claim ours == theirs

  // The two have the same groups, and both are strictly sorted.
  prove every group in ours { theirs.has(group) } by {
    @listed_with_same_parts(theirs, group, before)
  }

  // The prover can find this direction itself, but the argument needs both.
  prove every group in theirs { ours.has(group) } by {
    @listed_with_same_parts(ours, group, before)  // It then has the same counts too.
  }

  same_members_sorted(ours, theirs, (a, b) => ranks_above(a, b, before))
}

// Evidence that agrees has the same parts, so an order leaves ties in both or in neither.
pub proof fn Evidence.ties_agree(self, other: Evidence<Part>, before: fn(Part, Part) -> Bool) {
  require @agrees_with(other)
  claim @has_no_ties(before) == other.has_no_ties(before)

  prove every part: Part { @histories.has(part) == other.histories.has(part) }
}

// True if no count of their kept failures tells them apart.
pub spec fn Evidence.keeps_the_same_as(self, other: Evidence<Part>) -> Bool {
  @failures_not_kept() == other.failures_not_kept()
    and (every named: List<Part> { @failures_left(named) == other.failures_left(named) })
    and every named: List<Part> {
      every part: Part {
        @failures_left_with(named, part) == other.failures_left_with(named, part)
      }
    }
}

pub proof fn Evidence.rankings_without_agree(
  self,
  other: Evidence<Part>,
  named: List<Part>,
  ours: [Group<Part>],
  theirs: [Group<Part>],
  before: fn(Part, Part) -> Bool,
) {
  require @agrees_with(other), @keeps_the_same_as(other)
  require @is_ranking_without(named, ours, before), other.is_ranking_without(named, theirs, before)
  require is_asymmetric(before)
  claim ours == theirs

  @counts_decide_the_ranking(ours, theirs, before)
}

pub proof fn Evidence.leads_agree(
  self,
  other: Evidence<Part>,
  ours: Leads<Part>,
  theirs: Leads<Part>,
  before: fn(Part, Part) -> Bool,
) {
  require @agrees_with(other), @keeps_the_same_as(other), @has_no_ties(before)
  require @are_leads(ours, before), other.are_leads(theirs, before)
  require is_asymmetric(before)
  claim ours == theirs

  (our_parts, their_parts) = (first_parts(ours.leads), first_parts(theirs.leads))
  prove every at, lead in theirs.leads {
    @is_lead(lead, their_parts[..at], their_parts[..at + 1], before)
  } by {
    @lead_is_shared(other, lead, their_parts[..at], their_parts[..at + 1], before)
  }

  size = min(ours.leads.size, theirs.leads.size)
  @first_leads_agree(ours, theirs, size, before)
  @no_lead_is_extra(ours, theirs, before)
  @no_lead_is_extra(theirs, ours, before)
}

proof fn Evidence.lead_is_shared(
  self,
  other: Evidence<Part>,
  lead: Lead<Part>,
  named: List<Part>,
  later: List<Part>,
  before: fn(Part, Part) -> Bool,
) {
  require @agrees_with(other), @keeps_the_same_as(other), other.is_lead(lead, named, later, before)
  claim @is_lead(lead, named, later, before)

  prove every part: Part {
    every counts: Tally {
      @is_tally_without(named, part, counts) == other.is_tally_without(named, part, counts)
    }
  }
}

// Leads end just when no part has a failure left, so one list can't go on after the other.
proof fn Evidence.no_lead_is_extra(
  self,
  ours: Leads<Part>,
  theirs: Leads<Part>,
  before: fn(Part, Part) -> Bool,
) {
  require @are_leads(ours, before), @are_leads(theirs, before)
  claim if ours.leads.size < theirs.leads.size { ours.leads != theirs.leads[..ours.leads.size] }

  size = ours.leads.size
  if size < theirs.leads.size and ours.leads == theirs.leads[..size] {
    named = first_parts(theirs.leads)
    prove first_parts(ours.leads) == named[..size]
    prove @is_lead(theirs.leads[size], named[..size], named[..size + 1], before)
  }
}

proof fn Evidence.first_leads_agree(
  self,
  ours: Leads<Part>,
  theirs: Leads<Part>,
  size: Int,
  before: fn(Part, Part) -> Bool,
) {
  require @are_leads(ours, before), @are_leads(theirs, before), @has_no_ties(before)
  require 0 <= size <= min(ours.leads.size, theirs.leads.size)
  require is_asymmetric(before)
  claim ours.leads[..size] == theirs.leads[..size]
  decreases size

  if size > 0 {
    at = size - 1
    @first_leads_agree(ours, theirs, at, before)
    (our_parts, their_parts) = (first_parts(ours.leads), first_parts(theirs.leads))
    prove our_parts[..at] == their_parts[..at]
    @same_top(ours.leads[at].groups[0], theirs.leads[at].groups[0], our_parts[..at], before)
    @same_lead(ours.leads[at], theirs.leads[at], our_parts[..at], our_parts[..at + 1], before)
  }
}

// Neither of two top groups comes before the other, so they start with the same part.
proof fn Evidence.same_top(
  self,
  a: Group<Part>,
  b: Group<Part>,
  named: [Part],
  before: fn(Part, Part) -> Bool,
) {
  require @has_no_ties(before), @is_group(a), @is_group(b)
  require @has_counts_without(named, a), @has_counts_without(named, b)
  require @is_top(a, named, before), @is_top(b, named, before)
  claim a.parts[0] == b.parts[0] and a.tally == b.tally

  prove @histories.has(a.parts[0]) and @histories.has(b.parts[0])

  tally.scores_are_ordered(a.tally, b.tally, a.tally)
}

proof fn Evidence.same_lead(
  self,
  a: Lead<Part>,
  b: Lead<Part>,
  named: [Part],
  later: [Part],
  before: fn(Part, Part) -> Bool,
) {
  require @is_lead(a, named, later, before), @is_lead(b, named, later, before)
  require a.groups[0].tally == b.groups[0].tally
  require is_asymmetric(before)
  claim a == b

  prove counts_agree(a.groups, b.groups)
  prove every group in a.groups { b.groups.has(group) } by {
    @listed_with_same_parts(b.groups, group, before)
  }

  // The prover can find this direction itself, but the argument needs both.
  prove every group in b.groups { a.groups.has(group) } by {
    @listed_with_same_parts(a.groups, group, before)
  }

  same_members_sorted(a.groups, b.groups, (x, y) => starts_before(x, y, before))
}
