// Lemmas for the claims in whats_left.stet.

part of ochiai

// A failure has all of a group or none of it, so all of a group has the same failures left.
proof fn Evidence.groups_share_what_is_left(self, named: [Part], a: Part, b: Part) {
  claim if not @separates(a, b) {
    @failures_left_with(named, a) == @failures_left_with(named, b)
  }

  if not @separates(a, b) {
    prove every run in @failures.runs.entry_list() { run.key.has(a) == run.key.has(b) }
  }
}

// So groups that are given their first parts' counts have the right ones, and keep their places.
proof fn Evidence.recounting_keeps_groups(
  self,
  named: [Part],
  whole: [Group<Part>],
  groups: [Group<Part>],
  before: fn(Part, Part) -> Bool,
) {
  require @is_grouping(whole, before), start_in_order(whole, before), groups.size == whole.size
  require every at, group in groups {
    group.parts == whole[at].parts
      and group.all_failures == @failures_left(named)
      and @is_tally_without(named, whole[at].parts[0], group.tally)
  }

  claim @is_grouping(groups, before) and start_in_order(groups, before)
  claim every group in groups { @has_counts_without(named, group) }

  prove every group in groups {
    every part in group.parts { @is_tally_without(named, part, group.tally) }
  } by {
    @groups_share_what_is_left(named, part, group.parts[0])
  }
}
