// This file is only here for its proofs, and the package's users can't import it.
import ./ochiai { Evidence, Group }

// Generic code is proved only for the types and keys that something calls it with.
pub fn rank_numbers(evidence: Evidence<Int>) -> List<Group<Int>>? { evidence.ranking() }

pub fn rank_names(evidence: Evidence<Text>) -> List<Group<Text>>? { evidence.ranking() }

pub fn rank_names_by_size(evidence: Evidence<Text>) -> List<Group<Text>>? {
  evidence.ranking_by(name => name.size)
}
