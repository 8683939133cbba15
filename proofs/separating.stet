// Lemmas for the claim in ochiai.stet that some run could have separated any two groups.

part of ochiai

// That holds for a part that was in no run too.
proof fn Evidence.separated_parts_could_differ(self) {
  claim every a: Part {
    every b: Part {
      if @separates(a, b) { could_differ(@tally_of(a), @tally_of(b), @total) }
    }
  }
}

// More runs keep it true, if they only separate parts that could have differed in those runs.
proof fn splits_stay_possible<Part: Key + Copy + Owned>(
  earlier: Evidence<Part>,
  later: Map<Part, History>,
  later_total: Tally,
  added: fn(Part) -> Tally,
  added_total: Tally,
) {
  require is_sum(later_total, earlier.total, added_total)
  require every part, history in later {
    added(part).is_within(added_total)
      and is_sum(history.tally, earlier.tally_of(part), added(part))
  }

  require every a, ours in later {
    every b, theirs in later {
      ours.label == theirs.label
        or earlier.separates(a, b)
        or could_differ(added(a), added(b), added_total)
    }
  }

  claim every _, a in later {
    every _, b in later {
      a.label == b.label or could_differ(a.tally, b.tally, later_total)
    }
  }
}
