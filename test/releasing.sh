#!/bin/sh
# Releases each of the owner's programs, and checks what the released program prints. Adding,
# checking and running a program can all pass where its release doesn't.
. test/helpers/user.sh

# Like `new_program`, with an import of Evidence and some ways to print an answer.
new_case() {
  { echo 'import debug/ochiai { Evidence, Group, Leads }'; cat; cat <<'END'; } >"$work/main.stet"

fn print_ranking<Part: Shown>(title: Str, ranking: List<Group<Part>>?) {
  Console.print(title)
  for group in ranking else [] {
    counts = "{group.tally.failed}/{group.tally.passed}"
    Console.print("  {group.parts} {counts} {group.score().to_fixed(2)}")
  }
}

fn print_leads<Part: Shown>(answer: Leads<Part>) {
  for lead in answer.leads { Console.print("{lead.groups[0].parts} explains {lead.explains()}") }
}
END
  new_program "$1" <"$work/main.stet"
}

new_case unrecorded-part <<'END'
fn main() {
  var evidence = Evidence<Text>.new(keeps_failures: true)
  evidence.record(["a"], :failed)
  print_ranking("after b", evidence.ranking_without(["b"]))
}
END
expect_release_prints <<'END'
after b
  ["a"] 1/0 1.00
END

new_case several-faults <<'END'
fn main() {
  var evidence = Evidence<Text>.new(keeps_failures: true)
  evidence.record(["main", "parse", "cache"], :failed, times: 6)
  evidence.record(["main", "parse"], :passed, times: 2)
  evidence.record(["main", "render", "font"], :failed, times: 2)
  evidence.record(["main", "render"], :passed, times: 4)
  print_ranking("after cache", evidence.ranking_without(["cache"]))
  print_leads(evidence.leads())
}
END
expect_release_prints <<'END'
after cache
  ["font"] 2/0 1.00
  ["render"] 2/4 0.58
  ["main"] 2/6 0.50
  ["cache"] 0/0 0.00
  ["parse"] 0/2 0.00
["cache"] explains 6
["font"] explains 2
END

new_case largest-first <<'END'
fn main() {
  var evidence = Evidence<Int>.new(keeps_failures: true)
  evidence.record([1, 2], :failed, times: 2)
  evidence.record([3, 4], :failed)
  evidence.record([1], :passed)
  print_ranking("after 2", evidence.ranking_without_by([2], number => -number))
}
END
expect_release_prints <<'END'
after 2
  [4, 3] 1/0 1.00
  [2] 0/0 0.00
  [1] 0/1 0.00
END

new_case renamed-batch <<'END'
import json

fn main() {
  var batch = Evidence<Text>.new(keeps_failures: true)
  batch.record(["w1/parse", "w1/cache"], :failed, times: 2)
  batch.record(["w1/font"], :failed)
  batch.record(["w1/parse"], :passed)
  loaded = json.decode<Evidence<Text>>(json.encode(batch))

  var evidence = Evidence<Text>.new(keeps_failures: true)
  evidence.merge(loaded.renamed(path => Text(path.cut('/').1 else path)))
  print_ranking("ranking", evidence.ranking())
  print_ranking("after cache", evidence.ranking_without(["cache"]))
  print_leads(evidence.leads())
}
END
expect_release_prints <<'END'
ranking
  ["cache"] 2/0 0.82
  ["parse"] 2/1 0.67
  ["font"] 1/0 0.58
after cache
  ["font"] 1/0 1.00
  ["cache"] 0/0 0.00
  ["parse"] 0/1 0.00
["cache"] explains 2
["font"] explains 1
END

new_case flags <<'END'
type Flag = fast | level(Int) | named(Text)

fn main() {
  var evidence = Evidence<Flag>.new(keeps_failures: true)
  evidence.record([:fast, :level(2), :level(10)], :failed, times: 2)
  evidence.record([:named("x")], :failed)
  evidence.record([:fast], :passed)
  print_ranking("ranking", evidence.ranking_by(flag => "{flag}"))
  print_leads(evidence.leads_by(flag => "{flag}"))
  print_ranking("after fast", evidence.ranking_without_by([:fast], flag => "{flag}"))
}
END
expect_release_prints <<'END'
ranking
  [level(10), level(2)] 2/0 0.82
  [fast] 2/1 0.67
  [named("x")] 1/0 0.58
[level(10), level(2)] explains 2
[named("x")] explains 1
after fast
  [named("x")] 1/0 1.00
  [fast] 0/1 0.00
  [level(10), level(2)] 0/0 0.00
END

new_case lines <<'END'
data Place { file: Text, line: Int }

fn main() {
  var evidence = Evidence<Place>.new(keeps_failures: true)
  evidence.record([Place { file: "a", line: 9 }, Place { file: "a", line: 10 }], :failed)
  print_ranking("ranking", evidence.ranking_by(place => "{place.file}:{place.line}"))
}
END
expect_release_prints <<'END'
ranking
  [Place { file: "a", line: 10 }, Place { file: "a", line: 9 }] 1/0 1.00
END
