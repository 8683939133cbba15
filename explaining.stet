// Explains failures one lead at a time. Groups are numbered here, in the order that settles ties.

part explaining_rules
part proofs/explaining

import ./failures { has_no_repeats, is_left }
import ./tally { Count, Tally, max_runs, scores_are_ordered, worse_counts_outscore }

// A run that involved these groups, and failed this many times.
pub data Failure { groups: List<Size>, times: Count }

// Groups that share the top score and the same failures left, with their counts at that point.
pub data Step { groups: List<Size>, tally: Tally, all_failures: Count }
  where groups.size > 0 and tally.failed <= all_failures

pub data Explanation { steps: List<Step>, unexplained: Count }

// Takes the top group and sets its failures aside, until no group has any left.
internal fn explain(take tallies: List<Tally>, take failures: List<Failure>) -> Explanation {
  proved require are_counts_of(tallies, failures),
    failures.sum(failure => failure.times) <= max_runs
  claim never panics
  claim terminates
  claim result.steps.sum(step => step.tally.failed) + result.unexplained
    == failures.sum(failure => failure.times)
  claim are_steps(result.steps, tallies, failures)
  claim every step in result.steps {
    every group in step.groups { group < tallies.size }
  }

  claim result.unexplained == count_left(failures, tops_of(result.steps))
  claim every group: Size {
    if group < tallies.size { count_left_with(failures, tops_of(result.steps), group) == 0 }
  }

  failures_of = failures_by_group(tallies.size, failures)
  var queue = Heap<Candidate>()
  for group, tally in tallies {
    invariant is_heap(queue.items(), ranks_above)

    invariant every done, counts in tallies[..group] {
      if counts.failed > 0 {
        any candidate in queue.items() { candidate.group == done and candidate.tally == counts }
      }
    }

    proof candidates_can_be_queued(queue.items() + [Candidate { group, tally }])
    if tally.failed > 0 { queue.push(Candidate { group, tally }, ranks_above) }
  }

  // Setting failures aside never moves a group up past its old tally. So a candidate can wait with
  // a tally that's out of date, and one that comes first with its current tally is the top group.
  var left = Left { count: failures.sum(failure => Int(failure.times)), tallies, failures }
  var steps = List<Step>()
  loop {
    decreases (left.count, count_stale(queue.items(), left.tallies))
    invariant left.is_after(tops_of(steps), old tallies, old failures)
    invariant are_steps(steps, old tallies, old failures)
    invariant is_heap(queue.items(), ranks_above) and left.is_queued_in(queue.items())
    invariant every number, positions in failures_of {
      are_failures_of(positions, number, left.failures)
    }

    invariant every candidate in queue.items() {
      candidate.group < left.tallies.size and candidate.tally.failed > 0
    }

    invariant steps.sum(step => step.tally.failed) + left.count
      == (old failures).sum(failure => failure.times)
    invariant every step in steps {
      every number in step.groups { number < left.tallies.size }
    }

    spec queued = queue.items()
    proof candidates_can_be_queued(queued)
    first = queue.pop(ranks_above) else break
    proof one_more_queued(queued, queue.items(), first, left.tallies)
    prove every candidate in queued { candidate == first or queue.items().has(candidate) }
    current = left.tallies[first.group]
    if current == first.tally {
      spec earlier = left
      proof left.first_is_top(queued, first)
      step = left.take_step(first.group, failures_of[first.group])
      proof earlier.step_is_right(
        step,
        first.group,
        left,
        tops_of(steps),
        old tallies,
        old failures,
      )
      proof one_more_step(steps, step, old tallies, old failures)
      steps.push(step)
    } else if current.failed > 0 {
      updated = Candidate { ..first, tally: current }
      proof candidates_can_be_queued(queue.items() + [updated])
      spec others = queue.items()
      queue.push(updated, ranks_above)
      proof one_more_queued(queue.items(), others, updated, left.tallies)
      prove every candidate in others { queue.items().has(candidate) }
    }

    proof left.stays_queued(queued, first, queue.items())
  }

  proof left.has_counts_left(tops_of(steps), old tallies, old failures)
  Explanation { steps, unexplained: left.count }
}

data Candidate { group: Size, tally: Tally }

fn ranks_above(a: Candidate, b: Candidate) -> Bool {
  a.tally.outscores(b.tally) or (a.group < b.group and not b.tally.outscores(a.tally))
}

// Returns the positions of the failures that each group was in.
fn failures_by_group(group_count: Size, failures: [Failure]) -> List<List<Size>> {
  proved require every failure in failures {
    every group in failure.groups { group < group_count }
  }

  claim result.size == group_count
  claim every group, positions in result { are_failures_of(positions, group, failures) }

  var failures_of = List.filled(group_count, List<Size>())
  for at, failure in failures {
    spec earlier = failures_of
    for done, group in failure.groups {
      invariant every number in 0..group_count {
        every position: Size {
          failures_of[number].has(position)
            == (earlier[number].has(position)
              or (position == at and failure.groups[..done].has(number)))
        }
      }

      failures_of[group].push(at)
    }
  }

  failures_of
}

// The runs that haven't been set aside. A failure that has been now counts 0 times.
type Left { count: Count, tallies: List<Tally>, failures: List<Failure> }
  claim @count == @failures.sum(failure => failure.times) and are_counts_of(@tallies, @failures)

// Sets aside the top group's failures, which are at these positions.
fn Left.take_step(edit self, top: Size, positions: [Size]) -> Step {
  proved require top < @tallies.size,
    @tallies[top].failed > 0,
    are_failures_of(positions, top, @failures)
  claim never panics
  claim (old self).gives(result, top, self)

  (tally, all_failures) = (@tallies[top], @count)

  // A group was in the very same failures left if it had as many, and loses them all with these.
  // It's then in any one of them, so there's no need to look at other groups.
  first =
    positions.first_where(at => @failures[at].times > 0) else panic("a lead has a failure left")
  var groups = @failures[first].groups.filter(group => @tallies[group] == tally)
  for done, at in positions {
    invariant @follows(old self, each => positions[..done].has(each))
    invariant @count - @tallies[top].failed == all_failures - tally.failed

    @set_aside(at)
  }

  prove @tallies[top].failed == 0
  groups.retain(group => @tallies[group].failed == 0)
  spec unsorted = groups
  prove every group: Size {
    groups.has(group)
      == (group < @tallies.size and (old @tallies)[group] == tally and @tallies[group].failed == 0)
  } by {
    if group < @tallies.size { (old self).ties_share_failures(self, top, group, first) }
  }

  prove has_no_repeats(groups)
  groups.sort()
  prove every group: Size { groups.has(group) == unsorted.has(group) }
  Step { groups, tally, all_failures }
}

fn Left.set_aside(edit self, at: Size) {
  proved require at < @failures.size
  spec aside = (old @failures)[at]
  claim never panics
  claim @follows(old self, each => each == at) and @count == old @count - aside.times
  claim every group, tally in @tallies {
    tally.failed
      == (old @tallies)[group].failed - if aside.groups.has(group) { aside.times } else { 0 }
  }

  times = replace(edit @failures[at].times, 0)
  if times == 0 { return }  // This keeps each failure's groups from being visited more than once.
  @count -= times
  for done, group in @failures[at].groups {
    invariant every number, tally in @tallies {
      tally.passed == (old @tallies)[number].passed
        and tally.failed
          == (old @tallies)[number].failed
            - if aside.groups[..done].has(number) { times } else { 0 }
    }

    @tallies[group].failed -= times
  }
}
