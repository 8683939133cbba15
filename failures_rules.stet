// What it means to count kept failures, for the claims in failures.stet and its users.

part of failures

pub spec fn has_no_repeats<Part: Key>(parts: [Part]) -> Bool {
  every j in 0..parts.size {
    every i in 0..j { parts[i] != parts[j] }
  }
}

pub spec fn has_same_parts<Part: Key>(a: [Part], b: [Part]) -> Bool {
  (every part in a { b.has(part) }) and every part in b { a.has(part) }
}

// True if a run of these parts is left once those that involve a named part are set aside.
pub spec fn is_left<Part: Key>(parts: [Part], named: [Part]) -> Bool {
  every part in named { not parts.has(part) }
}

// How many failures involved this part.
pub spec fn Failures.count_with(self, part: Part) -> Int { count_with(@runs.entry_list(), part) }

// How many failures involved none of the named parts.
pub spec fn Failures.left(self, named: [Part]) -> Int { left(@runs.entry_list(), named) }

// How many of those involved this part.
pub spec fn Failures.left_with(self, named: [Part], part: Part) -> Int {
  left_with(@runs.entry_list(), named, part)
}

// True if these are the `earlier` failures, and `times` more that involved these parts.
pub spec fn Failures.is_after(self, earlier: Failures<Part>, parts: [Part], times: Int) -> Bool {
  @count == earlier.count + times
    and (every part: Part {
      @count_with(part) == earlier.count_with(part) + if parts.has(part) { times } else { 0 }
    })
    and (every named: List<Part> {
      @left(named) == earlier.left(named) + if is_left(parts, named) { times } else { 0 }
    })
    and every named: List<Part> {
      every part: Part {
        @left_with(named, part)
          == earlier.left_with(named, part)
            + if is_left(parts, named) and parts.has(part) { times } else { 0 }
      }
    }
}

pub spec fn Failures.is_sum_of(self, a: Failures<Part>, b: Failures<Part>) -> Bool {
  @count == a.count + b.count
    and (every part: Part { @count_with(part) == a.count_with(part) + b.count_with(part) })
    and (every named: List<Part> { @left(named) == a.left(named) + b.left(named) })
    and every named: List<Part> {
      every part: Part {
        @left_with(named, part) == a.left_with(named, part) + b.left_with(named, part)
      }
    }
}

spec fn count_with<Part: Key>(runs: [MapEntry<List<Part>, Count>], part: Part) -> Int {
  runs.sum(run => if run.key.has(part) { run.value } else { 0 })
}

spec fn left<Part: Key>(runs: [MapEntry<List<Part>, Count>], named: [Part]) -> Int {
  runs.sum(run => if is_left(run.key, named) { run.value } else { 0 })
}

spec fn left_with<Part: Key>(
  runs: [MapEntry<List<Part>, Count>],
  named: [Part],
  part: Part,
) -> Int {
  runs.sum(run => if is_left(run.key, named) and run.key.has(part) { run.value } else { 0 })
}

// The runs that a loop has visited, when this many remain.
pub spec fn Failures.visited(self, remaining: Int) -> [MapEntry<List<Part>, Count>] {
  if 0 <= remaining <= @runs.size { @runs.entry_list()[..@runs.size - remaining] } else { [] }
}
