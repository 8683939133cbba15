// Explains failures one lead at a time. Groups are numbered here, in the order that settles ties.

import ./tally { Count, Tally }

// A run that involved these groups, and failed this many times.
pub data Failure { groups: List<Size>, times: Count }

// Groups that share the top score and the same failures left, with their counts at that point.
pub data Step { groups: List<Size>, tally: Tally, all_failures: Count }

pub data Explanation { steps: List<Step>, unexplained: Count }

// `tallies` has each group's counts, and `failures` has every failed run.
pub fn explain(take tallies: List<Tally>, take failures: List<Failure>) -> Explanation {
  failures_of = failures_by_group(tallies.size, failures)
  var queue = Heap<Candidate>()
  for group, tally in tallies {
    if tally.failed > 0 { queue.push(Candidate { group, tally }, ranks_above) }
  }

  // Setting failures aside never moves a group up past its old tally. So a candidate can wait with
  // a tally that's out of date, and one that comes first with its current tally is the top group.
  var left = Left { count: failures.sum(failure => Int(failure.times)), tallies, failures }
  var steps = List<Step>()
  while queue.pop(ranks_above) is some(Candidate { group, tally }) {
    current = left.tallies[group]
    if current == tally {
      steps.push(left.take_step(group, failures_of[group]))
    } else if current.failed > 0 {
      queue.push(Candidate { group, tally: current }, ranks_above)
    }
  }

  Explanation { steps, unexplained: left.count }
}

data Candidate { group: Size, tally: Tally }

fn ranks_above(a: Candidate, b: Candidate) -> Bool {
  a.tally.outscores(b.tally) or (a.group < b.group and not b.tally.outscores(a.tally))
}

// Returns the positions of the failures that each group was in.
fn failures_by_group(group_count: Size, failures: [Failure]) -> List<List<Size>> {
  var failures_of = List.filled(group_count, List<Size>())
  for at, failure in failures {
    for group in failure.groups { failures_of[group].push(at) }
  }

  failures_of
}

// The runs that haven't been set aside. A failure that has been now counts 0 times.
type Left { count: Count, tallies: List<Tally>, failures: List<Failure> }

// Sets aside the top group's failures, which are at these positions.
fn Left.take_step(edit self, top: Size, positions: [Size]) -> Step {
  (tally, all_failures) = (@tallies[top], @count)

  // A group was in the very same failures left if it had as many, and loses them all with these.
  // It's then in any one of them, so there's no need to look at other groups.
  first =
    positions.first_where(at => @failures[at].times > 0) else panic("a lead has a failure left")
  var groups = @failures[first].groups.filter(group => @tallies[group] == tally)
  for at in positions { @set_aside(at) }
  groups.retain(group => @tallies[group].failed == 0)
  groups.sort()
  Step { groups, tally, all_failures }
}

fn Left.set_aside(edit self, at: Size) {
  times = replace(edit @failures[at].times, 0)
  if times == 0 { return }  // This keeps each failure's groups from being visited more than once.
  @count -= times
  for group in @failures[at].groups { @tallies[group].failed -= times }
}
