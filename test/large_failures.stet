// Asks for what's left and for the leads at the largest sizes that they're meant for, and prints
// how long each answer took.
import bytes
import ochiai { Evidence, Leads }
import random
import ./helpers/timing { timed }

fn check_all_explained(answer: Leads<Int>, failures: Int) {
  if answer.unexplained > 0 or answer.leads.sum(lead => Int(lead.explains())) != failures {
    panic("the leads don't explain each failure once")
  }
}

// A million parts, nearly all in groups of their own, and 2,000 runs of 10,000 parts. Every tenth
// run fails, and involves one of the two faults, which are parts 0 and 1.
fn two_faults_among_a_million() {
  var rng = random.new(1), evidence = Evidence<Int>.new(keeps_failures: true)
  for number in 0..2_000 {
    var parts = List.filled_by(10_000, _ => 2 + rng.below(999_998))
    if number % 10 == 0 {
      parts[0] = if number % 40 == 0 { 1 } else { 0 }
    }

    evidence.record(parts, if number % 10 == 0 { :failed } else { :passed })
  }

  left = timed("what's left", () => evidence.ranking_without([0])) else panic("nothing is left")
  if left[0].parts != [1] or left[0].all_failures != 50 { panic("the second fault isn't first") }

  answer = timed("two leads", () => evidence.leads())
  if answer.leads.map(lead => lead.groups[0].parts[0]) != [0, 1] { panic("a fault was missed") }
  check_all_explained(answer, 200)

  sent = bytes.encode(evidence)
  loaded = timed("load", () => bytes.try_decode<Evidence<Int>>(sent)) else panic("it was lost")
  if loaded.leads() != answer { panic("the saved evidence gives other leads") }
}

// 5,000 failures among 100,000 parts. Each has a part of its own, and 200 that also pass.
fn a_lead_for_each_failure() {
  var rng = random.new(2), evidence = Evidence<Int>.new(keeps_failures: true)
  evidence.record(List.filled_by(95_000, at => 5_000 + at), :passed, times: 10_000)
  for own in 0..5_000 {
    evidence.record([own] + List.filled_by(200, _ => 5_000 + rng.below(95_000)), :failed)
  }

  answer = timed("5,000 leads", () => evidence.leads())
  if answer.leads.size != 5_000 { panic("each failure should have a lead") }
  check_all_explained(answer, 5_000)
}

fn main() {
  two_faults_among_a_million()
  a_lead_for_each_failure()
}
