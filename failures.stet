// Keeps each different failed run once, with the number of times that it happened.

part failures_rules

import ./tally { Count, max_runs }

pub type Failures<Part: Key + Copy + Owned> {
  pub readonly runs: Map<List<Part>, Count>,
  pub readonly count: Count,
}
  claim @count == @runs.entry_list().sum(run => run.value)
  claim every parts, _ in @runs { has_no_repeats(parts) }

pub fn Failures.new() -> Failures<Part> { Failures { runs: Map(), count: 0 } }

// Keeps a run that failed this many times. `known` is the evidence's parts, including these.
internal fn Failures.add<Part: Key + Copy + Owned, V>(
  edit self,
  parts: [Part],
  times: Count,
  known: Map<Part, V>,
) {
  proved require @count + times <= max_runs, every part in parts { known.has(part) }
  claim never panics
  claim @is_after(old self, parts, times)
  claim every run, _ in @runs { (old @runs).has(run) or has_same_parts(run, parts) }

  if times == 0 { return }
  @count += times
  @runs.get_or_insert(in_arrival_order(parts, known), 0) += times
}

internal fn Failures.add_all<Part: Key + Copy + Owned, V>(
  edit self,
  other: Failures<Part>,
  known: Map<Part, V>,
) {
  proved require @count + other.count <= max_runs
  proved require every parts, _ in other.runs {
    every part in parts { known.has(part) }
  }

  claim never panics
  claim @is_sum_of(old self, other)
  claim every run, _ in @runs {
    (old @runs).has(run) or any parts, _ in other.runs { has_same_parts(run, parts) }
  }

  for parts, times in other.runs {
    invariant every run, _ in @runs {
      (old @runs).has(run) or any theirs, _ in other.runs { has_same_parts(run, theirs) }
    }

    invariant @count == old @count + other.visited(_rest.size()).sum(run => run.value)
    invariant every part: Part {
      @count_with(part)
        == (old self).count_with(part) + count_with(other.visited(_rest.size()), part)
    }

    invariant every named: List<Part> {
      @left(named) == (old self).left(named) + left(other.visited(_rest.size()), named)
    }

    invariant every named: List<Part> {
      every part: Part {
        @left_with(named, part)
          == (old self).left_with(named, part) + left_with(other.visited(_rest.size()), named, part)
      }
    }

    @add(parts, times, known)
  }
}

// How many failed runs there are in all, and how many of them involved each part.
pub type Counts<Part: Key> { pub readonly all: Count, by_part: Map<Part, Count> }

pub fn Counts.of(self, part: Part) -> Count { @by_part.get(part) else 0 }

// Counts the runs that involved none of the `named` parts.
pub fn Failures.counts_without(self, named: [Part]) -> Counts<Part> {
  claim never panics
  claim result.all == @left(named)
  claim every part: Part { result.of(part) == @left_with(named, part) }
  claim every part: Part {
    result.of(part) <= result.all and result.of(part) <= @count_with(part)
  }

  is_named = Set.of(named)
  var all = 0, by_part = Map<Part, Count>()
  for parts, times in @runs {
    invariant all == left(@visited(_rest.size()), named)
      and 0 <= all <= @visited(_rest.size()).sum(run => run.value)
    invariant every part: Part {
      (by_part.get(part) else 0) == left_with(@visited(_rest.size()), named, part)
    }

    invariant every _, count in by_part { count <= all }

    prove parts.any(part => is_named.has(part)) == not is_left(parts, named)
    if parts.any(part => is_named.has(part)) { continue }
    spec earlier = by_part
    all += times
    for at, part in parts {
      invariant every each: Part {
        (by_part.get(each) else 0)
          == (earlier.get(each) else 0) + if parts[..at].has(each) { times } else { 0 }
      }

      by_part.get_or_insert(part, 0) += times
    }
  }

  Counts { all, by_part }
}

// Lists each of these parts once, in an order that doesn't depend on how they were given, so that a
// repeat of a run is recognized. Parts may have no `<`, but each keeps its position in `known`.
fn in_arrival_order<Part: Key + Copy + Owned, V>(parts: [Part], known: Map<Part, V>) -> List<Part> {
  proved require every part in parts { known.has(part) }
  claim has_same_parts(result, parts) and has_no_repeats(result)

  var positions = parts.map(part => known.position(part) else panic("a run's parts are known"))
  positions.sort()
  positions.dedup()
  prove every part in parts { known.position(part) is some(at) and positions.has(at) }
  prove every at in positions { at < known.size and parts.has(known.key_at(at)) }
  positions.map(at => known.key_at(at))
}
