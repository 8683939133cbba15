#!/bin/sh
# A score depends on all the failures in its evidence, which a part's counts don't give. So a user
# can't ask for a comparison that has only the counts.
. test/helpers/user.sh

# Expects a program to be rejected with this error, if it asks this about two parts' counts.
expect_rejected() {
  sed "s/QUESTION/$2/" >src/main.stet <<'END'
import debug/ochiai { Evidence }

fn main() {
  evidence = Evidence<Text>.new()
  (a, b) = (evidence.tally_of("cache"), evidence.tally_of("font"))
  Console.print("{QUESTION}")
}
END
  if stet check >"$work/said.txt" 2>&1 || ! grep -q "error: $1:" "$work/said.txt"; then
    cat "$work/said.txt"
    echo "Expected \`$2\` to be rejected with the error $1."
    exit 1
  fi
}

new_program comparing </dev/null
expect_rejected not-public 'a.outscores(b)'
expect_rejected not-comparable 'a > b'

# These are all that a user can call on counts. Any that's about scores has to take all the failures.
stet doc debug/ochiai.Tally --quiet | grep -o 'fn Tally\.[^)]*)' >offered.txt
diff - offered.txt <<'END'
fn Tally.runs(self)
fn Tally.is_within(self, total: Tally)
fn Tally.checked_add(self, other: Tally)
fn Tally.score(self, all_failures: Count)
END
