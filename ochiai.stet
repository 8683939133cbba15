// Ranks program parts, flags or inputs by their association with failing runs.

pub module

part ranking, saving

import ./labels { Label, Relabeling, unseen }
import ./tally

// A number of runs, from 0 to the largest Int.
pub type Count = tally.Count

// How many runs `failed` and how many `passed`. `runs()` is their sum.
pub type Tally = tally.Tally

pub type Outcome = passed | failed

// The evidence would have had more than 2^63 - 1 runs.
pub data TooManyRuns {}

pub TooManyRuns is Shown {
  fn text(self) -> Text { "the evidence can't hold more than {tally.max_runs} runs" }
}

// All that's kept about one part. labels.stet says how the labels work.
type History { tally: Tally = Tally {}, label: Label = unseen }

// What some runs say about the parts that they involved. It doesn't keep the runs, so its size
// depends only on the number of different parts.
pub type Evidence<Part: Key + Copy + Owned> {
  pub readonly total: Tally,  // All the runs, including any that involved no parts.
  histories: Map<Part, History>,
  next_label: Label,
}

// Returns evidence with no runs.
pub fn Evidence.new() -> Evidence<Part> {
  Evidence { total: Tally {}, histories: Map(), next_label: unseen + 1 }
}

// Returns how many of the runs that involved this part failed, and how many passed.
pub fn Evidence.tally_of(self, part: Part) -> Tally { @history_of(part).tally }

// Returns true if some run involved one of these parts and not the other.
pub fn Evidence.separates(self, a: Part, b: Part) -> Bool {
  @history_of(a).label != @history_of(b).label
}

fn Evidence.history_of(self, part: Part) -> History { @histories.get(part) else History {} }

// Adds a run that involved these parts, or `times` such runs. The parts can be in any order, and
// one that's listed twice counts once. If it fails, nothing has changed.
pub fn Evidence.record(edit self, parts: [Part], outcome: Outcome, times: Count = 1)
    fails TooManyRuns {
  if times == 0 { return }  // No run took place, so no parts were separated.
  added = match outcome {
    :failed => Tally { failed: times }
    :passed => Tally { passed: times }
  }

  @total = @total.checked_add(added) else fail TooManyRuns {}

  // These runs all involved the same parts, so they give them all one label.
  in_these_runs = History { tally: added, label: unseen + 1 }
  var relabeling = Relabeling(@next_label)
  for part in parts {
    edit history = @histories.get_or_insert(part, History {})
    is_repeat = history.label >= relabeling.first
    if not is_repeat { history.extend(in_these_runs, edit relabeling) }
  }

  @next_label = relabeling.first_unused()
}

// Adds all the runs of other evidence, as if each had been recorded here. Runs have no identity, so
// one that's in both counts twice. If it fails, nothing has changed.
pub fn Evidence.merge(edit self, other: Evidence<Part>) fails TooManyRuns {
  @total = @total.checked_add(other.total) else fail TooManyRuns {}

  var relabeling = Relabeling(@next_label)
  for part, added in other.histories {
    edit history = @histories.get_or_insert(part, History {})
    history.extend(added, edit relabeling)
  }

  @next_label = relabeling.first_unused()
}

// Adds what some further runs say about the same part.
fn History.extend(edit self, added: History, edit relabeling: Relabeling) {
  @tally = @tally.checked_add(added.tally) else panic("a part has no more runs than the total")
  @label = relabeling.label_for(@label, added.label)
}
