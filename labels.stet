// Tells which parts were in exactly the same runs, without keeping the runs.
//
// Each part has a label, and two parts have the same one exactly when no run has separated them.
// Some new runs label the parts too, by which of those runs they were in. Two parts then stay
// together only if they agree on both labels, so each pair of labels is given a fresh one. A part
// that was in none of the new runs keeps its label, so adding runs never has to visit it.

pub type Label = Int where it >= 0

// The label of every part that has been in no run.
pub const unseen: Label = 0

// The labels that have been given out while adding one lot of runs. They count up from `first`.
pub type Relabeling { pub readonly first: Label, fresh: Map<(Label, Label), Label> }
  claim every _, label in @fresh { @first <= label < @first + @fresh.size }
  // No two pairs share a label.
  claim every a, a_label in @fresh {
    every b, b_label in @fresh { a == b or a_label != b_label }
  }

pub spec fn Relabeling.has_given(self, earlier: Label, added: Label, label: Label) -> Bool {
  @fresh.get((earlier, added)) == label
}

pub spec fn Relabeling.count_given(self) -> Int { @fresh.size }

// `first` has to be above every label that's in use.
pub fn Relabeling.new(first: Label) -> Relabeling { Relabeling { first, fresh: Map() } }

// Returns the label for the parts that had `earlier`, and that the new runs label `added`.
pub fn Relabeling.label_for(edit self, earlier: Label, added: Label) -> Label {
  unused = @first_unused()
  @fresh.get_or_insert((earlier, added), unused)
}

// Labels grow by at most one for each part that's visited, so they last for centuries of work.
pub fn Relabeling.first_unused(self) -> Label {
  @first.checked_add(@fresh.size) else panic("fewer than 2^63 labels are ever given out")
}
