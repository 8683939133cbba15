// What correct steps are, for the claims in explaining.stet.

part of explaining

// True if each group's count of failures is that of these runs.
pub spec fn are_counts_of(tallies: [Tally], failures: [Failure]) -> Bool {
  (every failure in failures {
    has_no_repeats(failure.groups) and every group in failure.groups { group < tallies.size }
  })
    and every group, tally in tallies {
      tally.failed
        == failures.sum(failure => if failure.groups.has(group) { failure.times } else { 0 })
    }
}

// How many failures involved none of the named groups.
pub spec fn count_left(failures: [Failure], named: [Size]) -> Int {
  failures.sum(failure => if is_left(failure.groups, named) { failure.times } else { 0 })
}

// How many of those involved this group.
pub spec fn count_left_with(failures: [Failure], named: [Size], group: Size) -> Int {
  failures.sum(failure => if is_left(failure.groups, named) and failure.groups.has(group) {
    failure.times
  } else {
    0
  })
}

pub spec fn tops_of(steps: [Step]) -> [Size] { steps.map(step => step.groups[0]) }

// True if each is the step that follows the ones before it.
pub spec fn are_steps(steps: [Step], tallies: [Tally], failures: [Failure]) -> Bool {
  every at, step in steps {
    is_step(step, tops_of(steps)[..at], tops_of(steps)[..at + 1], tallies, failures)
  }
}

// True if this is the step to take after the `named` groups. `later` has its top group too.
pub spec fn is_step(
  step: Step,
  named: [Size],
  later: [Size],
  tallies: [Tally],
  failures: [Failure],
) -> Bool {
  opaque
  step.tally.failed > 0
    and step.all_failures == count_left(failures, named)
    and step.groups.strictly_sorted((a, b) => a < b)
    and (every group in step.groups { group < tallies.size })
    and (every group: Size {
      step.groups.has(group)
        == (is_tally_left(step.tally, group, named, tallies, failures)
          and count_left_with(failures, later, group) == 0)
    })
    and every group: Size {
      every tally: Tally {
        if is_tally_left(tally, group, named, tallies, failures) {
          not tally.outscores(step.tally)
            and (group >= step.groups[0] or step.tally.outscores(tally))
        }
      }
    }
}

pub spec fn is_tally_left(
  tally: Tally,
  group: Size,
  named: [Size],
  tallies: [Tally],
  failures: [Failure],
) -> Bool {
  group < tallies.size
    and tally.failed == count_left_with(failures, named, group)
    and tally.passed == tallies[group].passed
}
