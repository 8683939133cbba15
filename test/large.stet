// Finds a planted fault in a program of a million lines, from 2,000 tests of 10,000 lines each. It
// records them all together and in shards, and prints how long each stage took.
import bytes
import ochiai { Evidence, Outcome }
import random
import ./helpers/timing { timed }

const block_count = 200_000
const lines_per_block = 5
const blocks_per_test = 2_000
const test_count = 2_000
const shard_count = 8
const faulty_block = 123_456

// A block's lines always run together.
fn lines_of(block: Int) -> List<Int> {
  List.filled_by(lines_per_block, line => block * lines_per_block + line)
}

// Returns the lines that a test ran, and how it ended.
fn run_test(number: Int) -> (List<Int>, Outcome) {
  var rng = random.new(u64(number))
  blocks = List.filled_by(blocks_per_test, _ => rng.below(block_count))
  (blocks.flat_map(lines_of), if blocks.has(faulty_block) { :failed } else { :passed })
}

fn main() {
  tests = List.filled_by(test_count, run_test)

  var whole = Evidence<Int>.new()
  timed("record", () => for (lines, outcome) in tests { whole.record(lines, outcome) })

  var shards = List.filled(shard_count, Evidence<Int>.new())
  for at, (lines, outcome) in reverse tests { shards[at % shard_count].record(lines, outcome) }

  var merged = Evidence<Int>.new()
  timed(
    "save, load and merge",
    () => for shard in shards {
      merged.merge(
        bytes.try_decode<Evidence<Int>>(bytes.encode(shard)) else panic("a shard was lost")
      )
    },
  )

  groups = timed("rank", () => whole.ranking()) else panic("no test failed")
  Console.print("{groups.sum(group => Int(group.parts.size))} lines in {groups.size} groups")

  if groups[0].parts != lines_of(faulty_block) { panic("the fault isn't ranked first") }
  if merged.ranking() != groups { panic("the shards give another ranking") }
}
