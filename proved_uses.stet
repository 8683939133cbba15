// These aren't laws. Generic code is proved only for the types and keys that something calls it
// with, so these make the calls that the laws, which are about Ints, don't.

part of proved

pub fn rank_names(evidence: Evidence<Text>) -> List<Group<Text>>? { evidence.ranking() }

pub fn rank_names_by_size(evidence: Evidence<Text>) -> List<Group<Text>>? {
  evidence.proved_ranking_by(name => name.size)
}

pub fn rank_names_without(evidence: Evidence<Text>, named: [Text]) -> List<Group<Text>>? {
  evidence.ranking_without(named)
}

pub fn lead_to_names(evidence: Evidence<Text>) -> Leads<Text> { evidence.leads() }

pub fn send_names(batch: Evidence<Text>, as_json: Bool) -> Evidence<Text>? {
  if as_json { via_json(batch) } else { via_bytes(batch) }
}

pub fn rename_names(evidence: Evidence<Text>, names: Map<Text, Text>) -> Evidence<Text> {
  claim never panics

  evidence.renamed(name => names.get(name) else name)
}

pub fn number_names(evidence: Evidence<Text>, numbers: Map<Text, Int>) -> Evidence<Int> {
  claim never panics

  evidence.renamed(name => numbers.get(name) else 0)
}

// The claims that a user's program reaches have to hold for a key like this (RELEASING.md).
pub fn use_any_key(evidence: Evidence<Text>, named: [Text], places: Map<Text, (Text, Int)>) {
  _ = evidence.ranking_by(name => place_of(name, places))
  _ = evidence.ranking_without_by(named, name => place_of(name, places))
  _ = evidence.leads_by(name => place_of(name, places))
  _ = evidence.renamed(name => place_of(name, places))
}

fn place_of(name: Text, places: Map<Text, (Text, Int)>) -> Text {
  (file, line) = places.get(name) else panic("a user's key may panic")
  "{file}:{line}"
}
