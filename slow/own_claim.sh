#!/bin/sh
# If a program has any claim of its own, its release proves the package's claims again, for that
# program's parts and keys. This releases such programs, which takes minutes for each.
export OWN_CLAIM='
claim every byte: u8 { byte / 2 <= byte }
'
. test/helpers/user.sh

# Keys and a rule that build text, or that could panic.
new_program keys <<'END'
import debug/ochiai { Evidence }

fn digit(word: Text) -> Int { word.to_int() else panic("each word is a number") }

fn main() {
  var words = Evidence<Text>.new(keeps_failures: true)
  words.record(["9", "10"], :failed)
  for group in words.ranking_by(digit) else [] { Console.print("{group.parts}") }
  for lead in words.leads_by(word => (word.size * 2, "{word}!")).leads {
    Console.print("{lead.groups[0].parts}")
  }

  for group in words.renamed(digit).ranking_without([]) else [] { Console.print("{group.parts}") }
}
END
expect_release_prints <<'END'
["9", "10"]
["9", "10"]
[9, 10]
END

# Releases a program that has this type of part, these two parts and this key.
release_parts() {
  new_program "$1" <<END
import debug/ochiai { Evidence }

type Part = $2

fn main() {
  parts: List<Part> = $3
  var evidence = Evidence<Part>.new(keeps_failures: true)
  evidence.record(parts, :failed)
  evidence.record(parts[1..], :passed)
  evidence.merge(evidence.renamed(part => part))
  ranking = evidence.ranking_by(part => $4) else []
  left = evidence.ranking_without_by([], part => $4) else []
  leads = evidence.leads_by(part => $4).leads
  Console.print("{ranking.size} groups, {left.size} left, {leads.size} lead")
}
END
  echo "2 groups, 2 left, 1 lead" | expect_release_prints
}

release_parts tuples '(Text, u32)' '[("a", 1), ("b", 2)]' '(F64(part.1), part.0.lower_ascii())'
release_parts lists 'List<u8>' '[[1], [2, 3]]' 'part.reversed()'
release_parts optionals 'Int?' '[none, 3]' '-(part else 0)'
release_parts trees 'leaf(Int) | node(List<Part>)' '[:leaf(1), :node([:leaf(2)])]' '"{part}"'

cd "$package"
sh test/releasing.sh
