// `stet accept` wrote this. Don't edit it (stet doc SCHEMAS).
stet 55
program src/main.stet

type ./from_deps/debug_ochiai/ochiai.Evidence<text> in bytes by std/format.Coded<std/bytes.Format<std/bytes.Anywhere>>
  sum -	dbafbf80132f4b5a7c2730935b1bf1a7 read
  step 1 98179e08	-	fbd9454f0342742f	new

copy from_deps/debug_ochiai/failures.stet	import
  import ./tally { Count }

copy from_deps/debug_ochiai/failures.stet	Failures
  pub type Failures<Part: Key + Copy + Owned> {
    pub readonly runs: Map<List<Part>, Count>,
    pub readonly count: Count,
  }
    claim @count == @runs.entry_list().sum(run => run.value)

copy from_deps/debug_ochiai/failures.stet	Failures.new
  pub fn Failures.new() -> Failures<Part> { Failures { runs: Map(), count: 0 } }

copy from_deps/debug_ochiai/failures.stet	Failures.add
  internal fn Failures.add<Part: Key + Copy + Owned, V>(
    edit self,
    parts: [Part],
    times: Count,
    known: Map<Part, V>,
  ) {
    if times == 0 { return }
    @count += times
    @runs.get_or_insert(in_arrival_order(parts, known), 0) += times
  }

copy from_deps/debug_ochiai/failures.stet	Counts
  pub type Counts<Part: Key> { pub readonly all: Count, by_part: Map<Part, Count> }

copy from_deps/debug_ochiai/failures.stet	Counts.of
  pub fn Counts.of(self, part: Part) -> Count { @by_part.get(part) else 0 }

copy from_deps/debug_ochiai/failures.stet	Failures.counts_without
  pub fn Failures.counts_without(self, named: [Part]) -> Counts<Part> {
    is_named = Set.of(named)
    var all = 0, by_part = Map<Part, Count>()
    for parts, times in @runs {
      if parts.any(part => is_named.has(part)) { continue }
      all += times
      for at, part in parts { by_part.get_or_insert(part, 0) += times }
    }

    Counts { all, by_part }
  }

copy from_deps/debug_ochiai/failures.stet	in_arrival_order
  fn in_arrival_order<Part: Key + Copy + Owned, V>(parts: [Part], known: Map<Part, V>) -> List<Part> {
    var positions = parts.map(part => known.position(part) else panic("a run's parts are known"))
    positions.sort()
    positions.dedup()
    positions.map(at => known.key_at(at))
  }

copy from_deps/debug_ochiai/labels.stet	Label
  pub type Label = Int where it >= 0

copy from_deps/debug_ochiai/labels.stet	unseen
  pub const unseen: Label = 0

copy from_deps/debug_ochiai/ochiai.stet	import
  import ./failures { Failures }
  import ./labels { Label, unseen }
  import ./tally
  import bytes { Bytes }
  import json { Json }

copy from_deps/debug_ochiai/ochiai.stet	Count
  pub type Count = tally.Count

copy from_deps/debug_ochiai/ochiai.stet	Tally
  pub type Tally = tally.Tally

copy from_deps/debug_ochiai/ochiai.stet	History
  type History { tally: Tally = Tally {}, label: Label = unseen }

copy from_deps/debug_ochiai/ochiai.stet	Evidence
  pub type Evidence<Part: Key + Copy + Owned> {
    pub readonly total: Tally,
    pub readonly keeps_failures: Bool,
    histories: Map<Part, History>,
    next_label: Label,
    failures: Failures<Part>,
  }
    claim @next_label > unseen
    claim every _, history in @histories {
      unseen < history.label < @next_label
        and history.tally.runs() > 0
        and history.tally.is_within(@total)
    }
    claim every _, a in @histories {
      every _, b in @histories { a.label != b.label or a.tally == b.tally }
    }
    claim @keeps_failures or @failures.runs.is_empty()
    claim @failures.count <= @total.failed

copy from_deps/debug_ochiai/ochiai.stet	Evidence.failures_not_kept
  pub fn Evidence.failures_not_kept(self) -> Count { @total.failed - @failures.count }

copy from_deps/debug_ochiai/ochiai.stet	Evidence.history_of
  fn Evidence.history_of(self, part: Part) -> History { @histories.get(part) else History {} }

copy from_deps/debug_ochiai/ochiai.stet	Group
  pub data Group<Part> { parts: List<Part>, tally: Tally, all_failures: Count }
    where tally.failed <= all_failures

copy from_deps/debug_ochiai/ochiai.stet	Evidence.grouped
  fn Evidence.grouped(self, parts: [Part]) -> List<Group<Part>> {
    var groups = List<Group<Part>>(), index_of = Map<Label, Size>()
    for at, part in parts {
      history = @history_of(part)
      if index_of.get(history.label) is some(index) {
        groups[index].parts.push(part)
      } else {
        index_of[history.label] = groups.size
        groups.push(Group { parts: [part], tally: history.tally, all_failures: @total.failed })
      }
    }

    groups
  }

copy from_deps/debug_ochiai/ochiai.stet	SavedEvidence
  pub data SavedEvidence<Part> { total: SavedTally, groups: List<SavedGroup<Part>> }

copy from_deps/debug_ochiai/ochiai.stet	SavedGroup
  pub data SavedGroup<Part> { parts: List<Part>, tally: SavedTally }

copy from_deps/debug_ochiai/ochiai.stet	SavedGroup.of_failures
  fn SavedGroup.of_failures(take parts: List<Part>, failed: Count) -> SavedGroup<Part> {
    SavedGroup { parts, tally: SavedTally { failed, passed: 0 } }
  }

copy from_deps/debug_ochiai/ochiai.stet	SavedGroup.is_divider
  fn SavedGroup.is_divider(self) -> Bool { @parts.is_empty() and @tally.counts().runs() == 0 }

copy from_deps/debug_ochiai/ochiai.stet	SavedTally
  pub data SavedTally { failed: Count, passed: Count } where failed <= tally.max_runs - passed

copy from_deps/debug_ochiai/ochiai.stet	SavedTally.new
  fn SavedTally.new(counts: Tally) -> SavedTally {
    SavedTally { failed: counts.failed, passed: counts.passed }
  }

copy from_deps/debug_ochiai/ochiai.stet	SavedTally.counts
  fn SavedTally.counts(self) -> Tally { Tally { failed: @failed, passed: @passed } }

copy from_deps/debug_ochiai/ochiai.stet	SavedTally.is_all_or_none_of
  fn SavedTally.is_all_or_none_of(self, total: SavedTally) -> Bool {
    (@failed == 0 or @failed == total.failed) and (@passed == 0 or @passed == total.passed)
  }

copy from_deps/debug_ochiai/ochiai.stet	SavedEvidence is Json
  pub SavedEvidence<Part: Json> is Json

copy from_deps/debug_ochiai/ochiai.stet	SavedEvidence is Bytes
  pub SavedEvidence<Part: Bytes<For>> is Bytes

copy from_deps/debug_ochiai/ochiai.stet	Evidence is StandIn
  pub Evidence<Part: Key + Copy + Owned> is StandIn {
    rejection = "must list each part once, with at least one run and no more than the total, "
      + "and in one group with any that the counts show were in the same runs, "
      + "and any kept failures must be of whole groups and agree with the counts"

    fn stand_in(self) -> SavedEvidence<Part> {
      parts = @histories.keys()
      groups = @grouped(parts)
      var entries =
        groups.map(group => SavedGroup { parts: group.parts, tally: SavedTally(group.tally) })

      if @keeps_failures {
        kept = @saved_failures()
        entries.push(SavedGroup.of_failures([], 0))
        entries.append(kept)
      }

      saved = SavedEvidence { total: SavedTally(@total), groups: entries }
      saved
    }

    fn from_stand_in(take saved: SavedEvidence<Part>) -> Evidence<Part>? {
      total = saved.total.counts()
      divider = saved.groups.find_where(entry => entry.is_divider())
      groups = saved.groups[..divider else saved.groups.size]
      var histories = Map<Part, History>(), label = unseen + 1
      for index, group in groups {
        counts = group.tally.counts()
        if counts.runs() == 0 or not counts.is_within(total) { return none }
        for at, part in group.parts {
          if histories.has(part) { return none }
          histories[part] = History { tally: counts, label }
        }

        label += 1
      }

      if splits_a_group(groups, saved.total) { return none }

      failures = match divider {
        some(at) => try load_failures(saved.groups[at + 1..], saved.total, groups, histories)
        none => Failures<Part>.new()
      }

      keeps_failures = divider is not none
      Evidence { total, keeps_failures, histories, next_label: label, failures }
    }
  }

copy from_deps/debug_ochiai/ochiai.stet	splits_a_group
  fn splits_a_group<Part>(groups: [SavedGroup<Part>], total: SavedTally) -> Bool {
    var seen = List<SavedTally>()
    for at, group in groups {
      if group.parts.is_empty() or not group.tally.is_all_or_none_of(total) { continue }
      if seen.has(group.tally) { return true }
      seen.push(group.tally)
    }

    false
  }

copy from_deps/debug_ochiai/ochiai.stet	Evidence.saved_failures
  fn Evidence.saved_failures(self) -> List<SavedGroup<Part>> {
    kept = @failures.runs.map((parts, times) => SavedGroup.of_failures(parts, times))
    var entries: List<SavedGroup<Part>> = [SavedGroup.of_failures([], @failures_not_kept())]
    entries.append(kept)
    entries
  }

copy from_deps/debug_ochiai/ochiai.stet	load_failures
  fn load_failures<Part: Key + Copy + Owned>(
    entries: [SavedGroup<Part>],
    total: SavedTally,
    groups: [SavedGroup<Part>],
    histories: Map<Part, History>,
  ) -> Failures<Part>? {
    first = try entries.first()
    if not first.parts.is_empty() or entries.any(entry => entry.tally.passed > 0) { return none }
    not_kept = first.tally.failed
    runs = entries[1..]

    var failures = Failures<Part>.new()
    for at, run in runs {
      if run.tally.failed > total.failed - failures.count { return none }
      if not has_whole_groups(run.parts, groups, histories) { return none }
      failures.add(run.parts, run.tally.failed, histories)
    }

    if not_kept != total.failed - failures.count { return none }

    kept = failures.counts_without([])

    for part, history in histories {
      if not (0 <= history.tally.failed - kept.of(part) <= not_kept) { return none }
    }

    failures
  }

copy from_deps/debug_ochiai/ochiai.stet	has_whole_groups
  fn has_whole_groups<Part: Key + Copy + Owned>(
    parts: [Part],
    groups: [SavedGroup<Part>],
    histories: Map<Part, History>,
  ) -> Bool {
    involved = Set.of(parts)
    for part in involved {
      history = histories.get(part) else return false
      group = groups[history.label - 1].parts

      if not involved.has(group[0]) { return false }
      if part == group[0] and not group.all(other => involved.has(other)) { return false }
    }

    true
  }

copy from_deps/debug_ochiai/tally.stet	Count
  pub type Count = Int where it >= 0

copy from_deps/debug_ochiai/tally.stet	max_runs
  pub const max_runs = 0x7fff_ffff_ffff_ffff

copy from_deps/debug_ochiai/tally.stet	Tally
  pub data Tally { failed: Count = 0, passed: Count = 0 } where failed <= max_runs - passed

copy from_deps/debug_ochiai/tally.stet	Tally.runs
  pub fn Tally.runs(self) -> Count { @failed + @passed }

copy from_deps/debug_ochiai/tally.stet	Tally.is_within
  pub fn Tally.is_within(self, total: Tally) -> Bool {
    @failed <= total.failed and @passed <= total.passed
  }
