// Which reviewers are joined by a chain of shared files.
import ./people { Candidate, Reviewer, candidate_count, candidates, reviewer_count }
import ./sheet { Sheet }

pub fn shared_files(sheet: Sheet, a: Reviewer, b: Reviewer) -> List<Candidate> {
  claim every file: Candidate {
    result.has(file) == (sheet.has_scored(a, file) and sheet.has_scored(b, file))
  }

  candidates().filter(file => sheet.has_scored(a, file) and sheet.has_scored(b, file))
}

// Each reviewer in a chain has scored a file that the one before them has scored too.
pub spec fn is_chain(sheet: Sheet, chain: [Reviewer], from: Reviewer, to: Reviewer) -> Bool {
  chain.first() == from and chain.last() == to and every at in 1..chain.size {
    any file: Candidate {
      sheet.has_scored(chain[at - 1], file) and sheet.has_scored(chain[at], file)
    }
  }
}

pub fn share_a_file(sheet: Sheet, a: Reviewer, b: Reviewer) -> Bool {
  claim result == any file: Candidate { sheet.has_scored(a, file) and sheet.has_scored(b, file) }

  sheet.rows.any(row => row[Int(a)] is not none and row[Int(b)] is not none)
}

spec fn is_within_one_step(sheet: Sheet, a: Reviewer, b: Reviewer) -> Bool {
  a == b or share_a_file(sheet, a, b)
}

// Returns a shortest chain. Among four reviewers, none needs more than two people in between.
pub fn find_chain(sheet: Sheet, from: Reviewer, to: Reviewer) -> List<Reviewer>? {
  claim if result is some(chain) { is_chain(sheet, chain, from, to) }
  claim (result is not none) == any first: Reviewer {
    any second: Reviewer {
      is_within_one_step(sheet, from, first)
        and is_within_one_step(sheet, first, second)
        and is_within_one_step(sheet, second, to)
    }
  }

  spec size = result?.size else 0
  claim size <= 4 and if from == to { size <= 1 }
  claim if share_a_file(sheet, from, to) { size <= 2 }
  claim every via: Reviewer {
    if share_a_file(sheet, from, via) and share_a_file(sheet, via, to) { size <= 3 }
  }

  if from == to { return [from] }
  if share_a_file(sheet, from, to) { return [from, to] }
  for via in Reviewer.all {
    if share_a_file(sheet, from, via) and share_a_file(sheet, via, to) { return [from, via, to] }
  }

  // No single go-between will do.
  prove every via: Reviewer {
    not (share_a_file(sheet, from, via) and share_a_file(sheet, via, to))
  }

  for first in Reviewer.all {
    if not share_a_file(sheet, from, first) { continue }
    for second in Reviewer.all {
      if share_a_file(sheet, first, second) and share_a_file(sheet, second, to) {
        return [from, first, second, to]
      }
    }
  }

  none
}

pub fn are_linked(sheet: Sheet, a: Reviewer, b: Reviewer) -> Bool {
  claim if a == b { result } else if result { not sheet.is_idle(a) and not sheet.is_idle(b) }

  find_chain(sheet, a, b) is not none
}

// No chain is overlooked, however long it is.
pub proof fn any_chain_links(sheet: Sheet, chain: [Reviewer], from: Reviewer, to: Reviewer) {
  require is_chain(sheet, chain, from, to)
  claim are_linked(sheet, from, to)

  if chain.size > 1 {
    any_chain_links(sheet, chain[..chain.size - 1], from, chain[chain.size - 2])
  }
}

// Nor is any chain shorter than the one that's found.
pub proof fn no_chain_is_shorter(sheet: Sheet, chain: [Reviewer], from: Reviewer, to: Reviewer) {
  require is_chain(sheet, chain, from, to)
  claim if find_chain(sheet, from, to) is some(found) { found.size <= chain.size }
}

// Two reviewers who are each linked to a third are linked to each other.
proof fn links_meet(sheet: Sheet, hub: Reviewer, a: Reviewer, b: Reviewer) {
  claim if are_linked(sheet, hub, a) and are_linked(sheet, hub, b) { are_linked(sheet, a, b) }

  if (find_chain(sheet, hub, a), find_chain(sheet, hub, b)) is (some(back), some(onward)) {
    any_chain_links(sheet, back.reversed() + onward[1..], a, b)
  }
}

// Two reviewers are in the same group just when a chain joins them, and nobody is in two groups.
spec fn are_split_by_chains(found: [List<Reviewer>], sheet: Sheet) -> Bool {
  every i, one in found {
    not one.is_empty() and every a in one {
      not sheet.is_idle(a)
        and every b: Reviewer { one.has(b) == are_linked(sheet, a, b) }
        and every earlier in 0..i { not found[earlier].has(a) }
    }
  }
}

// The reviewers who have read anything, in groups that have no chain between them.
pub fn groups(sheet: Sheet) -> List<List<Reviewer>> {
  claim every reviewer: Reviewer {
    sheet.is_idle(reviewer) or any group in result { group.has(reviewer) }
  }

  claim are_split_by_chains(result, sheet)

  prove every hub: Reviewer, a: Reviewer, b: Reviewer {
    if are_linked(sheet, hub, a) and are_linked(sheet, hub, b) { are_linked(sheet, a, b) }
  } by {
    links_meet(sheet, hub, a, b)
  }

  prove every a: Reviewer { are_linked(sheet, a, a) }
  prove every a: Reviewer, b: Reviewer { are_linked(sheet, a, b) == are_linked(sheet, b, a) }

  var found = List<List<Reviewer>>()
  for at, reviewer in Reviewer.all {
    invariant are_split_by_chains(found, sheet)
    invariant every done in Reviewer.all[..at] {
      sheet.is_idle(done) or any group in found { group.has(done) }
    }

    if sheet.is_idle(reviewer) or found.any(group => group.has(reviewer)) { continue }
    found.push(Reviewer.all.filter(other => are_linked(sheet, reviewer, other)))
  }

  found
}
