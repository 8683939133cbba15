#!/bin/sh
# A program that makes every call can be released, and then gives the answers that it gave before.
#
# It has no claims of its own, so its release shouldn't prove any of the package's. That takes minutes,
# and may fail for the user's own types. slow/own_claim.sh has the programs that do prove them.
. test/helpers/user.sh

new_program every-call <<'END'
import bytes { Bytes }
import debug/ochiai { Evidence, Group, Leads }
import json { Json }

type Flag = fast | level(Int) | named(Text)
Flag is Json, Bytes

fn print_groups<Part: Shown>(groups: [Group<Part>]) {
  for group in groups {
    counts = "{group.tally.failed} of {group.tally.runs()}"
    Console.print("{group.parts} {counts} {group.score()} {groups[0].outscores(group)}")
  }
}

fn print_leads<Part: Shown>(answer: Leads<Part>) {
  for lead in answer.leads {
    print_groups(lead.groups)
    Console.print("{lead.explains()} {lead.passes()} {lead.score()}")
  }
}

fn main() {
  var batch = Evidence<Flag>.new(keeps_failures: true)
  batch.record([:fast, :level(2), :level(10)], :failed, times: 2)
  batch.record([:named("x")], :failed)
  batch.record([:fast], :passed)

  var flags = json.decode<Evidence<Flag>>(json.encode(batch))
  flags.merge(bytes.try_decode<Evidence<Flag>>(bytes.encode(batch)) else panic("it was just saved"))
  Console.print("{flags.total.runs()} {flags.failures_not_kept()}")
  Console.print("{flags.tally_of(:fast).failed} {flags.separates(:fast, :level(2))}")
  print_groups(flags.ranking_by(flag => "{flag}") else [])
  print_groups(flags.ranking_without_by([:fast], flag => "{flag}") else [])
  print_leads(flags.leads_by(flag => "{flag}"))

  names = flags.renamed(flag => "{flag}")
  print_groups(names.ranking() else [])
  print_groups(names.ranking_without(["fast"]) else [])
  print_leads(names.leads())
}
END
stet run >answers.txt
expect_release_prints <answers.txt

grep -q '^claims: [0-9]*, not proved here, because they all belong to packages' "$work/said.txt" || {
  cat "$work/said.txt"
  echo "The release had to prove some of the package's claims."
  exit 1
}
