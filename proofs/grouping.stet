// Shows that groups never overlap, which the ranking, the leads and saving all rely on.

part of ochiai

// Two groups that share a part have just the same parts.
proof fn Evidence.same_group(
  self,
  a: Group<Part>,
  b: Group<Part>,
  part: Part,
  before: fn(Part, Part) -> Bool,
) {
  require @is_group(a),
    a.parts.strictly_sorted(before),
    @is_group(b),
    b.parts.strictly_sorted(before)
  claim if a.parts.has(part) and b.parts.has(part) { a.parts == b.parts }

  if a.parts.has(part) and b.parts.has(part) { same_members_sorted(a.parts, b.parts, before) }
}

// If some groups have another's first part, one of them has just the same parts.
proof fn Evidence.listed_with_same_parts(
  self,
  groups: [Group<Part>],
  group: Group<Part>,
  before: fn(Part, Part) -> Bool,
) {
  require every each in groups { @is_group(each) and each.parts.strictly_sorted(before) }
  require @is_group(group), group.parts.strictly_sorted(before)
  require any each in groups { each.parts.has(group.parts[0]) }
  claim any each in groups { each.parts == group.parts }

  first = group.parts[0]
  if groups.first_where(each => each.parts.has(first)) is some(found) {
    @same_group(found, group, first, before)
  }
}

// Groups that start with different parts have no part in common.
proof fn Evidence.grouping_is_disjoint(self, groups: [Group<Part>], parts: [Part]) {
  require @is_grouping(groups, (a, b) => is_earlier(parts, a, b))
  require start_in_order(groups, (a, b) => is_earlier(parts, a, b))

  claim every j in 0..groups.size {
    every i in 0..j {
      every part in groups[i].parts { not groups[j].parts.has(part) }
    }
  }

  claim every group in groups { has_no_repeats(group.parts) }

  // Groups that shared a part would have the same parts, and so start with the same one.
  prove every a in groups {
    every b in groups {
      every part in a.parts {
        if b.parts.has(part) { a.parts == b.parts }
      }
    }
  } by {
    @same_group(a, b, part, (x, y) => is_earlier(parts, x, y))  // It gives them the same parts.
  }
}

// Two groups that shared a part would be the same group, and no group ranks above itself.
pub proof fn Evidence.groups_are_disjoint(
  self,
  groups: [Group<Part>],
  part: Part,
  before: fn(Part, Part) -> Bool,
) {
  require @is_ranking(groups, before)
  require every a: Part { not before(a, a) }
  claim every j in 0..groups.size {
    every i in 0..j {
      not (groups[i].parts.has(part) and groups[j].parts.has(part))
    }
  }

  prove every a in groups {
    every b in groups {
      if a.parts.has(part) and b.parts.has(part) { a.parts == b.parts }
    }
  } by {
    @same_group(a, b, part, before)
  }
}
