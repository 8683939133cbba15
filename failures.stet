// Keeps each different failed run once, with the number of times that it happened.

import ./tally { Count, max_runs }

pub type Failures<Part: Key + Copy + Owned> {
  pub readonly runs: Map<List<Part>, Count>,
  pub readonly count: Count,
}
  claim @count == @runs.entry_list().sum(run => run.value)
  claim every parts, _ in @runs { has_no_repeats(parts) }

pub spec fn has_no_repeats<Part: Key>(parts: [Part]) -> Bool {
  every j in 0..parts.size {
    every i in 0..j { parts[i] != parts[j] }
  }
}

pub spec fn has_same_parts<Part: Key>(a: [Part], b: [Part]) -> Bool {
  (every part in a { b.has(part) }) and every part in b { a.has(part) }
}

// True if a run of these parts is left once those that involve a named part are set aside.
pub spec fn is_left<Part: Key>(parts: [Part], named: [Part]) -> Bool {
  every part in named { not parts.has(part) }
}

// How many failures involved this part.
pub spec fn Failures.count_with(self, part: Part) -> Int { count_with(@runs.entry_list(), part) }

// How many failures involved none of the named parts.
pub spec fn Failures.left(self, named: [Part]) -> Int { left(@runs.entry_list(), named) }

// How many of those involved this part.
pub spec fn Failures.left_with(self, named: [Part], part: Part) -> Int {
  left_with(@runs.entry_list(), named, part)
}

// True if these are the `earlier` failures, and `times` more that involved these parts.
pub spec fn Failures.is_after(self, earlier: Failures<Part>, parts: [Part], times: Int) -> Bool {
  @count == earlier.count + times
    and (every part: Part {
      @count_with(part) == earlier.count_with(part) + if parts.has(part) { times } else { 0 }
    })
    and (every named: List<Part> {
      @left(named) == earlier.left(named) + if is_left(parts, named) { times } else { 0 }
    })
    and every named: List<Part> {
      every part: Part {
        @left_with(named, part)
          == earlier.left_with(named, part)
            + if is_left(parts, named) and parts.has(part) { times } else { 0 }
      }
    }
}

pub spec fn Failures.is_sum_of(self, a: Failures<Part>, b: Failures<Part>) -> Bool {
  @count == a.count + b.count
    and (every part: Part { @count_with(part) == a.count_with(part) + b.count_with(part) })
    and (every named: List<Part> { @left(named) == a.left(named) + b.left(named) })
    and every named: List<Part> {
      every part: Part {
        @left_with(named, part) == a.left_with(named, part) + b.left_with(named, part)
      }
    }
}

// True if one of these parts is given this name.
pub spec fn has_name<Part: Key, Name: Key>(
  parts: [Part],
  names: Map<Part, Name>,
  name: Name,
) -> Bool {
  any part in parts { names.get(part) == name }
}

pub spec fn are_names_of<Part: Key, Name: Key>(
  run: [Name],
  parts: [Part],
  names: Map<Part, Name>,
) -> Bool {
  every name: Name { run.has(name) == has_name(parts, names, name) }
}

// Like `is_left`, where `named` has new names.
pub spec fn is_left_as<Part: Key, Name: Key>(
  parts: [Part],
  names: Map<Part, Name>,
  named: [Name],
) -> Bool {
  every name in named { not has_name(parts, names, name) }
}

// True if these failures have the counts that those runs would under the new names.
pub spec fn Failures.are_renamed<Part: Key + Copy + Owned, Old: Key>(
  self,
  runs: [MapEntry<List<Old>, Count>],
  names: Map<Old, Part>,
) -> Bool {
  (every name: Part {
    @count_with(name) == runs.sum(run => if has_name(run.key, names, name) { run.value } else { 0 })
  })
    and (every named: List<Part> {
      @left(named) == runs.sum(run => if is_left_as(run.key, names, named) { run.value } else { 0 })
    })
    and every named: List<Part> {
      every name: Part {
        @left_with(named, name)
          == runs.sum(
            run => if is_left_as(run.key, names, named) and has_name(run.key, names, name) {
              run.value
            } else {
              0
            }
          )
      }
    }
}

spec fn count_with<Part: Key>(runs: [MapEntry<List<Part>, Count>], part: Part) -> Int {
  runs.sum(run => if run.key.has(part) { run.value } else { 0 })
}

spec fn left<Part: Key>(runs: [MapEntry<List<Part>, Count>], named: [Part]) -> Int {
  runs.sum(run => if is_left(run.key, named) { run.value } else { 0 })
}

spec fn left_with<Part: Key>(
  runs: [MapEntry<List<Part>, Count>],
  named: [Part],
  part: Part,
) -> Int {
  runs.sum(run => if is_left(run.key, named) and run.key.has(part) { run.value } else { 0 })
}

// The runs that a loop has visited, when this many remain.
spec fn Failures.before(self, remaining: Int) -> [MapEntry<List<Part>, Count>] {
  if 0 <= remaining <= @runs.size { @runs.entry_list()[..@runs.size - remaining] } else { [] }
}

pub fn Failures.new() -> Failures<Part> { Failures { runs: Map(), count: 0 } }

// Keeps a run that failed this many times. `known` is the evidence's parts, including these.
internal fn Failures.add<Part: Key + Copy + Owned, V>(
  edit self,
  parts: [Part],
  times: Count,
  known: Map<Part, V>,
) {
  proved require @count + times <= max_runs, every part in parts { known.has(part) }
  claim never panics
  claim @is_after(old self, parts, times)
  claim every run, _ in @runs { (old @runs).has(run) or has_same_parts(run, parts) }

  if times == 0 { return }
  @count += times
  @runs.get_or_insert(in_arrival_order(parts, known), 0) += times
}

internal fn Failures.add_all<Part: Key + Copy + Owned, V>(
  edit self,
  other: Failures<Part>,
  known: Map<Part, V>,
) {
  proved require @count + other.count <= max_runs
  proved require every parts, _ in other.runs {
    every part in parts { known.has(part) }
  }

  claim never panics
  claim @is_sum_of(old self, other)
  claim every run, _ in @runs {
    (old @runs).has(run) or any parts, _ in other.runs { has_same_parts(run, parts) }
  }

  for parts, times in other.runs {
    invariant every run, _ in @runs {
      (old @runs).has(run) or any theirs, _ in other.runs { has_same_parts(run, theirs) }
    }

    invariant @count == old @count + other.before(_rest.size()).sum(run => run.value)
    invariant every part: Part {
      @count_with(part)
        == (old self).count_with(part) + count_with(other.before(_rest.size()), part)
    }

    invariant every named: List<Part> {
      @left(named) == (old self).left(named) + left(other.before(_rest.size()), named)
    }

    invariant every named: List<Part> {
      every part: Part {
        @left_with(named, part)
          == (old self).left_with(named, part) + left_with(other.before(_rest.size()), named, part)
      }
    }

    @add(parts, times, known)
  }
}

// Returns the same failures, with each part under its new name. `known` has all the new names.
internal fn Failures.renamed<Part: Key + Copy + Owned, Name: Key + Copy + Owned, V>(
  self,
  names: Map<Part, Name>,
  known: Map<Name, V>,
) -> Failures<Name> {
  proved require every parts, _ in @runs {
    every part in parts { names.get(part) is some(name) and known.has(name) }
  }

  claim never panics
  claim result.count == @count and result.are_renamed(@runs.entry_list(), names)
  claim every run, _ in result.runs {
    any parts, _ in @runs { are_names_of(run, parts, names) }
  }

  var renamed = Failures<Name>.new()
  for parts, times in @runs {
    invariant renamed.count == @before(_rest.size()).sum(run => run.value)
    invariant renamed.are_renamed(@before(_rest.size()), names)
    invariant every run, _ in renamed.runs {
      any earlier, _ in @runs { are_names_of(run, earlier, names) }
    }

    renamed.add(names_of(parts, names), times, known)
  }

  renamed
}

fn names_of<Part: Key, Name: Key + Copy + Owned>(
  parts: [Part],
  names: Map<Part, Name>,
) -> List<Name> {
  proved require every part in parts { names.has(part) }
  claim are_names_of(result, parts, names)

  parts.map(part => names.get(part) else panic("a run's parts have names"))
}

// How many failed runs there are in all, and how many of them involved each part.
pub type Counts<Part: Key> { pub readonly all: Count, by_part: Map<Part, Count> }

pub fn Counts.of(self, part: Part) -> Count { @by_part.get(part) else 0 }

// Counts the runs that involved none of the `named` parts.
pub fn Failures.counts_without(self, named: [Part]) -> Counts<Part> {
  claim never panics
  claim result.all == @left(named)
  claim every part: Part { result.of(part) == @left_with(named, part) }
  claim every part: Part {
    result.of(part) <= result.all and result.of(part) <= @count_with(part)
  }

  is_named = Set.of(named)
  var all = 0, by_part = Map<Part, Count>()
  for parts, times in @runs {
    invariant all == left(@before(_rest.size()), named)
      and 0 <= all <= @before(_rest.size()).sum(run => run.value)
    invariant every part: Part {
      (by_part.get(part) else 0) == left_with(@before(_rest.size()), named, part)
    }

    invariant every _, count in by_part { count <= all }

    prove parts.any(part => is_named.has(part)) == not is_left(parts, named)
    if parts.any(part => is_named.has(part)) { continue }
    spec earlier = by_part
    all += times
    for at, part in parts {
      invariant every each: Part {
        (by_part.get(each) else 0)
          == (earlier.get(each) else 0) + if parts[..at].has(each) { times } else { 0 }
      }

      by_part.get_or_insert(part, 0) += times
    }
  }

  Counts { all, by_part }
}

// Lists each of these parts once, in an order that doesn't depend on how they were given, so that a
// repeat of a run is recognized. Parts may have no `<`, but each keeps its position in `known`.
fn in_arrival_order<Part: Key + Copy + Owned, V>(parts: [Part], known: Map<Part, V>) -> List<Part> {
  proved require every part in parts { known.has(part) }
  claim has_same_parts(result, parts) and has_no_repeats(result)

  var positions = parts.map(part => known.position(part) else panic("a run's parts are known"))
  positions.sort()
  positions.dedup()
  prove every part in parts { known.position(part) is some(at) and positions.has(at) }
  prove every at in positions { at < known.size and parts.has(known.key_at(at)) }
  positions.map(at => known.key_at(at))
}
