// Lemmas for the claims in key_laws.stet.

part of ochiai

proof fn Evidence.parts_follow_the_key<Part: Key + Copy + Owned, K: Ordered>(
  self,
  key: pure fn(Part) -> K,
) {
  claim (@parts_in_order_by(key) succeeds) == @has_no_ties((a, b) => key(a) < key(b))
  claim if @parts_in_order_by(key) returns parts {
    @is_listed_by(parts) and parts.strictly_sorted((a, b) => key(a) < key(b))
  }

  sorted = @parts_sorted_by(key)
  @sorting_follows_the_key(key)
  prove (@parts_in_order_by(key) succeeds)
    == every at in 1..sorted.size { key(sorted[at - 1]) < key(sorted[at]) }
  if @parts_in_order_by(key) returns parts {
    prove parts == sorted
    keys_ascend(sorted, key)
    prove @has_no_ties((a, b) => key(a) < key(b))
  }
}

// A key with no ties is an order that a sort can follow.
proof fn Evidence.sorting_follows_the_key<Part: Key + Copy + Owned, K: Ordered>(
  self,
  key: pure fn(Part) -> K,
) {
  claim @is_listed_by(@parts_sorted_by(key))
  claim if @has_no_ties((a, b) => key(a) < key(b)) {
    @parts_sorted_by(key).sorted((a, b) => key(a) < key(b))
  }

  @any_order_lists_the_parts(@parts_sorted_by(key))
  if @has_no_ties((a, b) => key(a) < key(b)) {
    prove every parts: List<Part> {
      if is_permutation(parts, @histories.keys()) {
        is_strict_weak_order(parts, (a, b) => key(a) < key(b))
      }
    } by {
      @any_order_lists_the_parts(parts)
    }
  }
}

proof fn keys_ascend<Part, K: Ordered>(parts: [Part], key: pure fn(Part) -> K) {
  require every at in 1..parts.size { key(parts[at - 1]) < key(parts[at]) }
  claim parts.strictly_sorted((a, b) => key(a) < key(b))

  if parts.size > 1 { keys_ascend(parts[..parts.size - 1], key) }
}
