// What it means for a chain of shared files to join two reviewers. None of this ever runs.
import ./scores { Applicant }

pub spec fn has_scored(file: Applicant, reviewer: Int) -> Bool {
  0 <= reviewer < file.scores.size and file.scores[reviewer] is not none
}

pub spec fn share_a_file(files: [Applicant], a: Int, b: Int) -> Bool {
  any file in files { has_scored(file, a) and has_scored(file, b) }
}

spec fn is_chain(files: [Applicant], chain: [Int], from: Int, to: Int) -> Bool {
  chain.first() == from
    and chain.last() == to
    and every at in 1..chain.size { share_a_file(files, chain[at - 1], chain[at]) }
}

// As spec data, a chain can be of any length.
spec data Chain { reviewers: List<Int> }

pub spec fn are_joined(files: [Applicant], a: Int, b: Int) -> Bool {
  opaque

  any chain: Chain { is_chain(files, chain.reviewers, a, b) }
}

pub spec fn are_all_joined(files: [Applicant], reviewers: [Int]) -> Bool {
  every a in reviewers {
    every b in reviewers { are_joined(files, a, b) }
  }
}

proof fn chain_joins(files: [Applicant], chain: Chain, a: Int, b: Int) {
  require is_chain(files, chain.reviewers, a, b)
  claim are_joined(files, a, b)
}

pub proof fn joined_to_self(files: [Applicant], a: Int) {
  about are_joined(files, a, a)
  claim are_joined(files, a, a)

  chain_joins(files, Chain { reviewers: [a] }, a, a)
}

pub proof fn sharing_joins(files: [Applicant], a: Int, b: Int) {
  require share_a_file(files, a, b)
  claim are_joined(files, a, b)

  chain_joins(files, Chain { reviewers: [a, b] }, a, b)
}

// Two reviewers who are each joined to a third are joined to each other.
pub proof fn joins_meet(files: [Applicant], hub: Int, a: Int, b: Int) {
  about are_joined(files, hub, a), are_joined(files, hub, b)
  claim if are_joined(files, hub, a) and are_joined(files, hub, b) { are_joined(files, a, b) }

  unfold are_joined(files, hub, a)
  unfold are_joined(files, hub, b)
  prove every back: Chain, onward: Chain {
    if is_chain(files, back.reviewers, hub, a) and is_chain(files, onward.reviewers, hub, b) {
      are_joined(files, a, b)
    }
  } by {
    chain_joins(files, Chain { reviewers: back.reviewers.reversed() + onward.reviewers[1..] }, a, b)
  }
}

// Everyone who reads the same file has the same label.
pub spec fn readers_agree(files: [Applicant], labels: [Int]) -> Bool {
  every file in files {
    file.scores.size == labels.size and every a in 0..labels.size {
      every b in 0..labels.size {
        if has_scored(file, a) and has_scored(file, b) { labels[a] == labels[b] }
      }
    }
  }
}

proof fn chain_keeps_label(files: [Applicant], labels: [Int], chain: [Int], a: Int, b: Int) {
  require readers_agree(files, labels) and is_chain(files, chain, a, b) and 0 <= a < labels.size
  claim 0 <= b < labels.size and labels[a] == labels[b]

  if chain.size > 1 {
    chain_keeps_label(files, labels, chain[..chain.size - 1], a, chain[chain.size - 2])
  }
}

pub proof fn joined_agree(files: [Applicant], labels: [Int], a: Int, b: Int) {
  require readers_agree(files, labels) and 0 <= a < labels.size and 0 <= b < labels.size
  claim if are_joined(files, a, b) { labels[a] == labels[b] }

  prove every chain: Chain {
    if is_chain(files, chain.reviewers, a, b) { labels[a] == labels[b] }
  } by {
    chain_keeps_label(files, labels, chain.reviewers, a, b)
  }
}

// More readings never break a chain.
pub proof fn joins_last(before: [Applicant], after: [Applicant], a: Int, b: Int) {
  require every file in before {
    any later in after {
      every reviewer in 0..file.scores.size {
        if has_scored(file, reviewer) { has_scored(later, reviewer) }
      }
    }
  }

  claim if are_joined(before, a, b) { are_joined(after, a, b) }
}
