import ochiai { AmbiguousOrder, Evidence }
import random
import ./model { Part, SmallRun, all_parts, evidence_of }

type Flag = verbose | inlining | cache

test "a variant's cases can be ordered by name or by position" {
  var evidence = Evidence<Flag>.new()
  evidence.record([:cache, :verbose, :inlining], :failed)

  expect evidence.ranking_by(flag => flag.name) is some([group])
    and group.parts == [:cache, :inlining, :verbose]
  expect evidence.ranking_by(flag => Int(flag)) is some([group])
    and group.parts == [:verbose, :inlining, :cache]
}

test "a key that leaves two parts tied is refused, even before anything fails" {
  var evidence = Evidence<Text>.new()
  evidence.record(["lathe", "oven", "press"], each(:passed, :failed))
  expect evidence.ranking_by(name => name.size) fails AmbiguousOrder { a: "lathe", b: "press" }
  expect "{AmbiguousOrder { a: "lathe", b: "press" }}"
    == "the key doesn't put two different parts in order"
}

test "floats can be parts by their bits, but a NaN has no place in their order" {
  var evidence = Evidence<u64>.new()
  evidence.record([2.5, -40.0, 0.125].map(degrees => degrees.bits()), :failed)
  expect evidence.ranking_by(F64.from_bits) is some([group])
    and group.parts.map(F64.from_bits) == [-40.0, 0.125, 2.5]

  evidence.record([(0.0 / 0.0).bits()], :passed)
  expect evidence.ranking_by(F64.from_bits) fails AmbiguousOrder { .. }
}

test "every float can be ranked by its ordered bits, as README.md advises" {
  var evidence = Evidence<u64>.new()
  inputs = [0.0 / 0.0, 0.0, F64.infinity(), -0.0, 2.5, -40.0]
  evidence.record(inputs.map(input => input.ordered_bits()), :failed)

  // These are compared by their bits, which tell the zeros apart and let a NaN match.
  expected = [-40.0, -0.0, 0.0, 2.5, F64.infinity(), 0.0 / 0.0]
  expect evidence.ranking() is some([group])
    and group.parts.map(part => F64.from_ordered_bits(part).bits()) == expected.map(x => x.bits())
}

test "a NaN in a key is harmless if the key's earlier fields put the parts in order" {
  nan = 0.0 / 0.0
  wear = each([nan, nan], [nan, 0.5], [0.5, nan])
  var evidence = Evidence<Int>.new()
  evidence.record(each([0, 1], [1, 0]), :failed)
  expect evidence.ranking_by(machine => (machine, wear[machine])) is some([group])
    and group.parts == [0, 1]
}

test "any order of the parts agrees with the model" (runs: List<SmallRun>, seed: u64) {
  var rng = random.new(seed), order = copy all_parts
  rng.shuffle(edit order)
  ranking = evidence_of(runs).ranking_by(part => order.find(part) else panic("all are listed"))
  expect ranking == model.ranking(runs, order)
}

test "any key is refused just when two of the parts tie, and names such a pair" (
  runs: List<SmallRun>,
  keys: [Part; 6],
) {
  seen = all_parts.filter(part => model.tally_of(runs, part).runs() > 0)
  ranking = evidence_of(runs).ranking_by(part => keys[part]) catch AmbiguousOrder(tie) {
    expect tie.a != tie.b and seen.has(tie.a) and seen.has(tie.b) and keys[tie.a] == keys[tie.b]
    return
  }

  expect Set.of(seen.map(part => keys[part])).size == seen.size
  expect ranking == model.ranking(runs, all_parts.sorted_by(part => keys[part]))
}

// Few values, so that keys often share a field. The zeros are equal, and a NaN compares with
// nothing.
table Reading   | value: F64 {
  negative_zero | -0.0
  zero          | 0.0
  infinite      | F64.infinity()
  unknown       | 0.0 / 0.0
}

test "a key with floats in it is judged only by `<`, whatever order the parts came in" (
  runs: List<SmallRun>,
  fields: [(Part, Reading, Reading); 6],
) {
  keys = fields.map(((number, first, second)) => (number, first.value, second.value))
  seen = all_parts.filter(part => model.tally_of(runs, part).runs() > 0)
  ranking = evidence_of(runs).ranking_by(part => keys[part]) catch AmbiguousOrder(tie) {
    expect tie.a != tie.b and seen.has(tie.a) and seen.has(tie.b)
    expect not (keys[tie.a] < keys[tie.b]) and not (keys[tie.b] < keys[tie.a])
    return
  }

  expect seen.all(a => seen.all(b => a == b or keys[a] < keys[b] or keys[b] < keys[a]))
  order = seen.sorted_by(part => seen.count(other => keys[other] < keys[part]))
  expect ranking == model.ranking(runs, order)
}

// A long list is sorted in another way, and NaNs can leave it with no right order.
test "among hundreds of parts, a refusal still names two that have no order" (seed: u64) {
  var rng = random.new(seed), evidence = Evidence<Int>.new()
  keys = List.filled_by(300, _ => (rng.below(20_000), Reading.all[rng.below(4)].value))
  evidence.record(List.filled_by(keys.size, part => part), :failed)
  ranking = evidence.ranking_by(part => keys[part]) catch AmbiguousOrder(tie) {
    expect tie.a != tie.b and not (keys[tie.a] < keys[tie.b]) and not (keys[tie.b] < keys[tie.a])
    return
  }

  some([group]) = ranking else panic("all the parts were in one failure")
  expect group.parts.size == keys.size
  for at in 1..keys.size { expect keys[group.parts[at - 1]] < keys[group.parts[at]] }
}
