// Lets evidence be written as JSON or bytes, so that batches from several processes can be merged.
// Labels mean nothing outside one Evidence, so it's saved as its groups.

part of ochiai

import bytes { Bytes }
import format
import json { Json }

pub data SavedEvidence<Part> {
  total: SavedTally,
  groups: List<SavedGroup<Part>>,
  kept_failures: SavedFailures<Part>? = none,  // Only for evidence that keeps its failures.
}

pub data SavedGroup<Part> { parts: List<Part>, tally: SavedTally }

// `not_kept` follows from the total, but without it a lost run would pass for one that wasn't kept.
pub data SavedFailures<Part> { runs: List<SavedFailure<Part>>, not_kept: Count }
pub data SavedFailure<Part> { parts: List<Part>, times: Count }

// A Tally without its defaults. With them, a count that was missing or misspelt would be read as 0,
// which could clear the part that's at fault.
pub data SavedTally { failed: Count, passed: Count } where failed <= tally.max_runs - passed

fn SavedTally.new(counts: Tally) -> SavedTally {
  SavedTally { failed: counts.failed, passed: counts.passed }
}

fn SavedTally.counts(self) -> Tally { Tally { failed: @failed, passed: @passed } }

pub SavedEvidence<Part: Json> is Json
pub SavedEvidence<Part: Bytes<For>> is Bytes

pub Evidence<Part: Key + Copy + Owned> is StandIn {
  rejection = "must list each part once, with at least one run and no more than the total, "
    + "and any kept failures must be of whole groups and agree with the counts"

  fn stand_in(self) -> SavedEvidence<Part> {
    claim never panics
    claim result.is_valid() and @is_saved_as(result)

    parts = @histories.keys()
    groups = @grouped(parts)
    saved = SavedEvidence {
      total: SavedTally(@total),
      groups: groups.map(group => SavedGroup {
        parts: group.parts,
        tally: SavedTally(group.tally),
      }),
      kept_failures: if @keeps_failures { @saved_failures() } else { none },
    }

    proof @grouping_is_disjoint(groups, parts)
    prove saved.groups.size == groups.size and every at, group in saved.groups {
      group.parts == groups[at].parts and group.tally.says(groups[at].tally)
    }

    prove saved.has_valid_groups()
    prove @has_groups_saved_as(saved)
    proof if saved.kept_failures is some(kept) { @saved_failures_are_valid(saved, kept) }
    saved
  }

  fn from_stand_in(take saved: SavedEvidence<Part>) -> Evidence<Part>? {
    claim never panics
    claim (result is not none) == saved.is_valid()
    claim if result is some(evidence) { evidence.is_saved_as(saved) }

    total = saved.total.counts()
    var histories = Map<Part, History>(), label = unseen + 1
    for index, group in saved.groups {
      invariant label == index + 1
      invariant is_loaded(histories, saved.groups, index, [])

      // Every group so far has passed the checks below.
      invariant every done in saved.groups[..index] { done.is_valid(saved.total) }

      counts = group.tally.counts()
      if counts.runs() == 0 or not counts.is_within(total) { return none }
      for at, part in group.parts {
        invariant is_loaded(histories, saved.groups, index, group.parts[..at])
        invariant has_no_repeats(group.parts[..at])

        if histories.has(part) { return none }
        histories[part] = History { tally: counts, label }
      }

      label += 1
    }

    failures = match saved.kept_failures {
      some(kept) => try kept.load(saved.total, saved.groups, histories)
      none => Failures<Part>.new()
    }

    keeps_failures = saved.kept_failures is not none
    Evidence { total, keeps_failures, histories, next_label: label, failures }
  }
}

fn Evidence.saved_failures(self) -> SavedFailures<Part> {
  claim are_saved_as(@failures, result.runs) and result.not_kept == @total.failed - @failures.count
  claim every run in result.runs { is_whole_groups(run.parts, @histories) }

  SavedFailures {
    runs: @failures.runs.map((parts, times) => SavedFailure { parts, times }),
    not_kept: @failures_not_kept(),
  }
}

// Returns none unless these failures agree with the rest of the batch, which has been loaded.
fn SavedFailures.load<Part: Key + Copy + Owned>(
  self,
  total: SavedTally,
  groups: [SavedGroup<Part>],
  histories: Map<Part, History>,
) -> Failures<Part>? {
  proved require is_loaded(histories, groups, groups.size, [])
  claim never panics
  claim (result is not none) == @is_valid(total, groups)
  claim if result is some(kept) {
    are_saved_as(kept, @runs)
      and kept.count <= total.failed
      and are_counted_in(kept, total.counts(), histories)
      and have_whole_groups(kept, histories)
  }

  var failures = Failures<Part>.new()
  for at, run in @runs {
    invariant failures.count <= total.failed and are_saved_as(failures, @runs[..at])
    invariant every done in @runs[..at] { is_made_of(done.parts, groups) }
    invariant have_whole_groups(failures, histories)

    prove @runs[..at].sum(done => done.times) + run.times <= @runs.sum(each => each.times)
    if run.times > total.failed - failures.count { return none }
    if not has_whole_groups(run.parts, groups, histories) { return none }
    spec earlier = failures
    failures.add(run.parts, run.times, histories)
    proof adding_keeps_groups_whole(failures, earlier, run.parts, histories)
  }

  if @not_kept != total.failed - failures.count { return none }

  // A part may have been in any number of the failures that weren't kept.
  kept = failures.counts_without([])
  prove every part: Part {
    kept.of(part) == failures.count_with(part) and kept.of(part) == times_with(@runs, part)
  }

  for part, history in histories {
    prove groups[history.label - 1].parts.has(part)
      and groups[history.label - 1].tally.failed == history.tally.failed
    if not (0 <= history.tally.failed - kept.of(part) <= @not_kept) { return none }
  }

  failures
}

// Returns true if each of these parts is in a group, and all the rest of that group is here too.
fn has_whole_groups<Part: Key + Copy + Owned>(
  parts: [Part],
  groups: [SavedGroup<Part>],
  histories: Map<Part, History>,
) -> Bool {
  proved require is_loaded(histories, groups, groups.size, [])
  claim never panics
  claim result == is_made_of(parts, groups)
  claim if result { is_whole_groups(parts, histories) }

  involved = Set.of(parts)
  for part in involved {
    invariant every done in parts {
      _rest.has(done) or is_with_its_group(done, parts, groups, histories)
    }

    history = histories.get(part) else return false
    group = groups[history.label - 1].parts

    // Only its first part checks the whole group, so that a large one isn't read once for each
    // part.
    if not involved.has(group[0]) { return false }
    if part == group[0] and not group.all(other => involved.has(other)) { return false }
  }

  proof whole_by_first_parts(parts, groups, histories)
  true
}

// What evidence that keeps no failures is written as in bytes. JSON leaves out a field that's none,
// but bytes would name it, and a build from before that field would then refuse the whole batch.
pub data SavedCounts<Part> { total: SavedTally, groups: List<SavedGroup<Part>> }

pub SavedCounts<Part: Bytes<For>> is Bytes

pub Evidence<Part: Key + Copy + Owned + Bytes<For>> is Bytes {
  fn put_to(self, edit out: bytes.Out, depth: format.Levels) {
    saved = @stand_in()
    if saved.kept_failures is none {
      counts = SavedCounts { total: saved.total, groups: saved.groups }
      put_bytes<SavedCounts<Part>, For>(counts, edit out, depth)
    } else {
      put_bytes<SavedEvidence<Part>, For>(saved, edit out, depth)
    }
  }

  fn get_from<I: format.Reader of bytes.In>(
    edit input: I,
    depth: format.Levels,
  ) -> Evidence<Part>? {
    Evidence.from_stand_in(try get_bytes<SavedEvidence<Part>, For, I>(edit input, depth))
  }
}

// These two say which format is meant, for types that have several.
fn put_bytes<T: Bytes<For>, For: bytes.Use>(value: T, edit out: bytes.Out, depth: format.Levels) {
  value.put_to(edit out, depth)
}

fn get_bytes<T: Bytes<For>, For: bytes.Use, I: format.Reader of bytes.In>(
  edit input: I,
  depth: format.Levels,
) -> T? {
  T.get_from(edit input, depth)
}
