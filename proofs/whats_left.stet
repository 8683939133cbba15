// Lemmas for the claims in whats_left.stet.

part of ochiai

// A failure has all of a group or none of it, so all of a group has the same failures left.
proof fn Evidence.groups_share_what_is_left(self, named: [Part], a: Part, b: Part) {
  claim if not @separates(a, b) {
    @failures_left_with(named, a) == @failures_left_with(named, b)
  }

  if not @separates(a, b) {
    prove every run in @failures.runs.entry_list() { run.key.has(a) == run.key.has(b) }
  }
}

// So a group has the right counts if they're right for its first part.
proof fn Evidence.first_part_has_the_counts(self, named: [Part], group: Group<Part>) {
  require @is_group(group), group.all_failures == @failures_left(named)
  require @is_tally_without(named, group.parts[0], group.tally)
  claim @has_counts_without(named, group)

  prove every part in group.parts { @is_tally_without(named, part, group.tally) } by {
    @groups_share_what_is_left(named, part, group.parts[0])
  }
}
