// Lemmas for the claims in explaining.stet, and what holds partway through explaining.

part of explaining

// True if these are the positions of just the failures that the group was in.
spec fn are_failures_of(positions: [Size], group: Size, failures: [Failure]) -> Bool {
  (every at in positions { at < failures.size and failures[at].groups.has(group) })
    and every at, failure in failures {
      if failure.groups.has(group) { positions.has(at) }
    }
}

// True if these are the `earlier` failures, with just those that pass the test set aside.
spec fn Left.follows(self, earlier: Left, is_set_aside: fn(Int) -> Bool) -> Bool {
  @tallies.size == earlier.tallies.size
    and @failures.size == earlier.failures.size
    and (every group, tally in @tallies {
      tally.passed == earlier.tallies[group].passed
        and tally.failed <= earlier.tallies[group].failed
    })
    and every at, failure in @failures {
      failure.groups == earlier.failures[at].groups
        and failure.times == if is_set_aside(at) { 0 } else { earlier.failures[at].times }
    }
}

// True if this is what's left of those runs after the named groups.
spec fn Left.is_after(self, named: [Size], tallies: [Tally], failures: [Failure]) -> Bool {
  @tallies.size == tallies.size
    and @failures.size == failures.size
    and (every group, tally in @tallies { tally.passed == tallies[group].passed })
    and every at, failure in @failures {
      failure.groups == failures[at].groups
        and failure.times
          == if is_left(failures[at].groups, named) { failures[at].times } else { 0 }
    }
}

// True if no group ranks above this one.
spec fn Left.is_top(self, top: Size) -> Bool {
  top < @tallies.size and every group, tally in @tallies {
    not tally.outscores(@tallies[top]) and (group >= top or @tallies[top].outscores(tally))
  }
}

// True if each group with a failure left has a candidate, with at least its failures.
spec fn Left.is_queued_in(self, queue: [Candidate]) -> Bool {
  every group, tally in @tallies {
    if tally.failed > 0 {
      any candidate in queue {
        candidate.group == group
          and candidate.tally.failed >= tally.failed
          and candidate.tally.passed == tally.passed
      }
    }
  }
}

proof fn Left.has_counts_left(self, named: [Size], tallies: [Tally], failures: [Failure]) {
  require @is_after(named, tallies, failures)
  claim @count == count_left(failures, named)
  claim every group: Size {
    if group < tallies.size {
      @tallies[group].failed == count_left_with(failures, named, group)
    }
  }
}

proof fn candidates_can_be_queued(queue: [Candidate]) {
  claim is_strict_weak_order(queue, ranks_above)

  prove every a in queue {
    every b in queue {
      every c in queue {
        not ranks_above(a, c) or ranks_above(a, b) or ranks_above(b, c)
      }
    }
  } by {
    scores_are_ordered(a.tally, b.tally, c.tally)
    scores_are_ordered(b.tally, c.tally, a.tally)
    scores_are_ordered(c.tally, a.tally, b.tally)
  }
}

// The first candidate is the top group if its tally is current, since the others' can only be
// lower.
proof fn Left.first_is_top(self, queue: [Candidate], first: Candidate) {
  require @is_queued_in(queue), every other in queue { not ranks_above(other, first) }
  require first.group < @tallies.size, @tallies[first.group] == first.tally, first.tally.failed > 0
  claim @is_top(first.group)

  prove every group, tally in @tallies {
    not tally.outscores(first.tally) and (group >= first.group or first.tally.outscores(tally))
  } by {
    if queue.first_where(
      other => other.group == group
        and other.tally.failed >= tally.failed
        and other.tally.passed == tally.passed
    ) is some(other) {
      worse_counts_outscore(other.tally, tally)
      scores_are_ordered(tally, other.tally, first.tally)
      scores_are_ordered(first.tally, tally, other.tally)
    }
  }
}

// True if `take_step` gave this step, and left `later`.
spec fn Left.gives(self, step: Step, top: Size, later: Left) -> Bool {
  top < @tallies.size
    and step.tally == @tallies[top]
    and step.all_failures == @count
    and step.groups.has(top)
    and step.groups.strictly_sorted((a, b) => a < b)
    and later.follows(self, at => @failures[at].groups.has(top))
    and later.count == @count - step.tally.failed
    and every group: Size {
      step.groups.has(group)
        == (group < @tallies.size
          and @tallies[group] == step.tally
          and later.tallies[group].failed == 0)
    }
}

proof fn Left.step_is_right(
  self,
  step: Step,
  top: Size,
  later: Left,
  named: [Size],
  tallies: [Tally],
  failures: [Failure],
) {
  require @is_after(named, tallies, failures),
    @is_top(top),
    @gives(step, top, later),
    step.tally.failed > 0
  claim step.groups[0] == top and later.is_after(named + [top], tallies, failures)
  claim is_step(step, named, named + [top], tallies, failures)

  @has_counts_left(named, tallies, failures)
}

proof fn one_more_step(steps: [Step], step: Step, tallies: [Tally], failures: [Failure]) {
  require are_steps(steps, tallies, failures)
  require is_step(step, tops_of(steps), tops_of(steps) + [step.groups[0]], tallies, failures)
  claim tops_of(steps + [step]) == tops_of(steps) + [step.groups[0]]
  claim are_steps(steps + [step], tallies, failures)
}

// A group that loses all its failures with the top one's was in every one of them, if it had as
// many.
proof fn Left.ties_share_failures(self, later: Left, top: Size, group: Size, at: Size) {
  require top < @tallies.size, group < @tallies.size, at < @failures.size
  require later.follows(self, each => @failures[each].groups.has(top))
  require @failures[at].times > 0, @failures[at].groups.has(top)
  claim if @tallies[group].failed == @tallies[top].failed and later.tallies[group].failed == 0 {
    @failures[at].groups.has(group)
  }

  if later.tallies[group].failed == 0 and not @failures[at].groups.has(group) {
    prove every each, failure in @failures {
      failure.times == 0 or not failure.groups.has(group) or failure.groups.has(top)
    }
  }
}

// Taking a candidate off the queue only matters to its own group.
proof fn Left.stays_queued(self, queued: [Candidate], first: Candidate, queue: [Candidate]) {
  require @is_queued_in(queued), first.group < @tallies.size
  require every candidate in queued { candidate == first or queue.has(candidate) }
  require @tallies[first.group].failed == 0
    or queue.has(Candidate { ..first, tally: @tallies[first.group] })
  claim @is_queued_in(queue)
}

// How many candidates have a tally that's out of date.
spec fn count_stale(queue: [Candidate], tallies: [Tally]) -> Int {
  queue.count(candidate => tallies.get(candidate.group) != candidate.tally)
}

proof fn one_more_queued(
  queue: [Candidate],
  earlier: [Candidate],
  added: Candidate,
  tallies: [Tally],
) {
  require is_permutation(queue, earlier + [added])
  claim count_stale(queue, tallies)
    == count_stale(earlier, tallies) + Int(tallies.get(added.group) != added.tally)
}
