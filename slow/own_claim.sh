#!/bin/sh
# If a program has any claim of its own, its release proves the package's claims again, for that
# program's parts and keys. This releases such programs, which takes minutes for each.
export OWN_CLAIM='
claim every byte: u8 { byte / 2 <= byte }
'
. test/helpers/user.sh

# Keys and a rule that build text, or that could panic.
new_program keys <<'END'
import debug/ochiai { Evidence }

fn digit(word: Text) -> Int { word.to_int() else panic("each word is a number") }

fn main() {
  var words = Evidence<Text>.new(keeps_failures: true)
  words.record(["9", "10"], :failed)
  for group in words.ranking_by(digit) else [] { Console.print("{group.parts}") }
  for lead in words.leads_by(word => (word.size * 2, "{word}!")).leads {
    Console.print("{lead.groups[0].parts}")
  }

  for group in words.renamed(digit).ranking_without([]) else [] { Console.print("{group.parts}") }
}
END
expect_release_prints <<'END'
["9", "10"]
["9", "10"]
[9, 10]
END

cd "$package"
sh test/releasing.sh
