// Renames a million parts, from numbers to text and back, and prints how long that took.
import ochiai { Evidence }
import random
import ./helpers/timing { timed }

const part_count = 1_000_000

// This catches its clash, since `main` can't fail with a NameClash of both Ints and Text.
fn as_paths(lines: Evidence<Int>) -> Evidence<Text> {
  lines.renamed(line => "worker1/src/main.c:{line}") catch _ { panic("the rule was refused") }
}

fn line_in(name: Text) -> Int {
  (name.cut(':').1 else panic("a name has a colon")).to_int() else panic("a line is a number")
}

// One run has every part, and 2,000 more have 10,000 each. Every tenth of those fails, and is kept.
fn main() {
  var rng = random.new(1), lines = Evidence<Int>.new(keeps_failures: true)
  lines.record(List.filled_by(part_count, line => line), :passed)
  for number in 0..2_000 {
    parts = List.filled_by(10_000, _ => rng.below(part_count))
    lines.record(parts, if number % 10 == 0 { :failed } else { :passed })
  }

  paths = timed("numbers to text", () => as_paths(lines))
  names = timed("text to text", () => paths.renamed(path => Text(path.trim_prefix("worker1/"))))
  back = timed("text to numbers", () => names.renamed(line_in))
  if back.ranking() != lines.ranking() or back.leads() != lines.leads() {
    panic("the old names give other answers than they did")
  }
}
