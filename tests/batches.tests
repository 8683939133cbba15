// Ways to save and load evidence, and to write a batch as another program might.
import bytes { Bytes }
import json { Json }
import ochiai { Evidence }

pub fn via_json<Part: Key + Copy + Owned + Json>(evidence: Evidence<Part>) -> Evidence<Part> {
  json.decode<Evidence<Part>>(json.encode(evidence))
}

pub fn via_bytes<Part: Key + Copy + Owned + Bytes<bytes.Anywhere>>(
  evidence: Evidence<Part>,
) -> Evidence<Part> {
  bytes.try_decode<Evidence<Part>>(bytes.encode(evidence)) else panic("it was just written")
}

// The saved form, declared apart from the package's own types.
data Batch is Json, Bytes { total: Counts, groups: List<Entry> }
pub data Counts is Bytes { failed: Int, passed: Int }
pub data Entry { parts: List<Text>, tally: Counts }

pub fn entry(parts: List<Text>, failed: Int, passed: Int) -> Entry {
  Entry { parts, tally: Counts { failed, passed } }
}

// Returns the entries that follow the groups, in a batch that keeps its failures.
pub fn failure_entries(not_kept: Int, kept: List<Entry>) -> List<Entry> {
  divider = entry([], 0, 0)
  [divider, entry([], not_kept, 0)] + kept
}

// Returns the entries that this evidence is saved with.
pub fn entries_of(evidence: Evidence<Text>) -> List<Entry> {
  json.decode<Batch>(json.encode(evidence)).groups
}

// Loads a batch with this total, and expects JSON and bytes to agree.
pub fn load(failed: Int, passed: Int, entries: List<Entry>) -> Evidence<Text>? {
  batch = Batch { total: Counts { failed, passed }, groups: entries }
  from_json = json.try_decode<Evidence<Text>>(json.encode(batch))
  from_bytes = bytes.try_decode<Evidence<Text>>(bytes.encode(batch))
  expect json.encode(from_json) == json.encode(from_bytes)
  from_json
}
