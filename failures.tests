test "a repeat of a failure takes no more room, however its parts are listed" {
  known = Map.of_pairs([(30, 0), (10, 0), (20, 0)])
  var ours = Failures<Int>.new(), theirs = Failures<Int>.new()
  ours.add([10, 30], 1, known)
  ours.add([30, 10, 30], 2, known)
  ours.add([20], 0, known)
  theirs.add([10, 30], 4, Map.of_pairs([(10, 0), (30, 0)]))
  ours.add_all(theirs, known)
  expect ours.runs.keys() == [[30, 10]] and ours.runs.values() == [7] and ours.count == 7
}
