// A factory looks for what its defective units have in common. Each shift keeps its own evidence.
import ochiai { Evidence }

// Records a lot whose units all came from the same suppliers and went through the same machines.
fn record_lot(edit evidence: Evidence<Text>, route: [Text], good: Size, defective: Size) {
  evidence.record(route, :passed, times: good)
  evidence.record(route, :failed, times: defective)
}

fn print_ranking(title: Str, evidence: Evidence<Text>) {
  Console.print("{title}: {evidence.total.failed} of {evidence.total.runs()} units were defective")
  groups = evidence.ranking() else {
    Console.print("  Nothing to explain.")
    return
  }

  for group in groups {
    counts = "{group.tally.failed} of {group.tally.runs()}"
    Console.print("  {group.score().to_fixed(3)} {counts.pad_start(10)}  {group.parts.join(", ")}")
  }
}

fn main() {
  var day = Evidence<Text>.new()
  record_lot(edit day, ["Acme steel", "press 1", "oven A"], good: 200, defective: 0)
  print_ranking("First lot", day)

  // Bolt's steel only went to oven B, so the day shift can't tell which of the two matters.
  record_lot(edit day, ["Bolt steel", "press 1", "oven B"], good: 70, defective: 30)
  record_lot(edit day, ["Bolt steel", "press 2", "oven B"], good: 75, defective: 25)
  print_ranking("Day shift", day)

  // The night shift uses them apart, which splits their group.
  var night = Evidence<Text>.new()
  record_lot(edit night, ["Bolt steel", "press 2", "oven A"], good: 149, defective: 1)
  record_lot(edit night, ["Acme steel", "press 2", "oven B"], good: 72, defective: 28)

  day.merge(night)
  print_ranking("Both shifts", day)
}
