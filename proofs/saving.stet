// What holds partway through loading, for the loops in saving.stet.

part of ochiai

// True if `histories` has just the groups before `index`, and these parts of that one.
spec fn is_loaded<Part: Key + Copy + Owned>(
  histories: Map<Part, History>,
  groups: [SavedGroup<Part>],
  index: Int,
  parts: [Part],
) -> Bool {
  0 <= index <= groups.size
    and (every i in 0..index {
      every part in groups[i].parts {
        histories.get(part) is some(history) and history.label == i + 1
      }
    })
    and (every part in parts {
      histories.get(part) is some(history) and history.label == index + 1
    })
    and every part, history in histories {
      1 <= history.label <= groups.size
        and groups[history.label - 1].tally.says(history.tally)
        and if history.label <= index {
          groups[history.label - 1].parts.has(part)
        } else {
          history.label == index + 1 and parts.has(part)
        }
    }
}
