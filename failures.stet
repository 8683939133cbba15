// Keeps each different failed run once, with the number of times that it happened.

import ./tally { Count }

pub type Failures<Part: Key + Copy + Owned> {
  pub readonly runs: Map<List<Part>, Count>,  // Each run lists a part only once.
  pub readonly count: Count,                  // The sum of their times.
}

pub fn Failures.new() -> Failures<Part> { Failures { runs: Map(), count: 0 } }

// Keeps a run that failed this many times. `known` is the evidence's parts, including these.
pub fn Failures.add<Part: Key + Copy + Owned, V>(
  edit self,
  parts: [Part],
  times: Count,
  known: Map<Part, V>,
) {
  if times == 0 { return }
  @count += times
  @runs.get_or_insert(in_arrival_order(parts, known), 0) += times
}

pub fn Failures.add_all<Part: Key + Copy + Owned, V>(
  edit self,
  other: Failures<Part>,
  known: Map<Part, V>,
) {
  for parts, times in other.runs { @add(parts, times, known) }
}

// How many failed runs there are in all, and how many of them involved each part.
pub type Counts<Part: Key> { pub readonly all: Count, by_part: Map<Part, Count> }

pub fn Counts.of(self, part: Part) -> Count { @by_part.get(part) else 0 }

// Counts the runs that involved none of the `named` parts.
pub fn Failures.counts_without(self, named: [Part]) -> Counts<Part> {
  is_named = Set.of(named)
  var all = 0, by_part = Map<Part, Count>()
  for parts, times in @runs {
    if parts.any(part => is_named.has(part)) { continue }
    all += times
    for part in parts { by_part.get_or_insert(part, 0) += times }
  }

  Counts { all, by_part }
}

// Lists each of these parts once, in an order that doesn't depend on how they were given, so that a
// repeat of a run is recognized. Parts may have no `<`, but each keeps its position in `known`.
fn in_arrival_order<Part: Key + Copy + Owned, V>(parts: [Part], known: Map<Part, V>) -> List<Part> {
  var positions = parts.map(part => known.position(part) else panic("a run's parts are known"))
  positions.sort()
  positions.dedup()
  positions.map(at => known.key_at(at))
}
