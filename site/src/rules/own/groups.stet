// Which of a real committee's reviewers are joined by a chain of shared files.
import ./joins { are_all_joined, are_joined, has_scored, readers_agree }
import ./scores { Applicant, OwnSheet }

// Gives each reviewer a label, which they share with just those whom these files join them to.
fn labels_of(files: [Applicant], reviewer_count: Size) -> List<Int> {
  proved require every file in files { file.scores.size == reviewer_count }
  claim result.size == reviewer_count
  claim every a in 0..reviewer_count {
    every b in 0..reviewer_count { (result[a] == result[b]) == are_joined(files, a, b) }
  }

  var labels = List.filled_by(reviewer_count, reviewer => reviewer)
  for at, file in files {
    invariant labels.size == reviewer_count and readers_agree(files[..at], labels)
    invariant every a in 0..reviewer_count { are_joined(files, a, labels[a]) }

    readers = file.readers()
    prove every reader in readers { are_joined(files, reader, readers[0]) } by {
      joins.sharing_joins(files, reader, readers[0])
    }

    met = readers.map(reader => labels[reader])
    labels = labels.map(label => if met.has(label) { met[0] } else { label })
  }

  prove every a in 0..reviewer_count, b in 0..reviewer_count {
    if are_joined(files, a, b) { labels[a] == labels[b] }
  } by {
    joins.joined_agree(files, labels, a, b)
  }

  labels
}

// Two reviewers are in the same group just when a chain joins them, and nobody is in two groups.
pub spec fn are_split_by_chains(found: [List<Int>], sheet: OwnSheet) -> Bool {
  every i, group in found {
    not group.is_empty() and every a in group {
      every b: Int {
        group.has(b) == (sheet.scorers().has(b) and are_joined(sheet.applicants, a, b))
      } and every earlier in 0..i { not found[earlier].has(a) }
    }
  }
}

// The reviewers who have scores, in groups that have no chain between them.
pub fn groups(sheet: OwnSheet) -> List<List<Int>> {
  claim every reviewer in sheet.scorers() {
    any group in result { group.has(reviewer) }
  }

  claim are_split_by_chains(result, sheet)
  claim (result.size <= 1) == are_all_joined(sheet.applicants, sheet.scorers())

  labels = labels_of(sheet.applicants, sheet.reviewers.size)
  scorers = sheet.scorers()
  var found = List<List<Int>>()
  for reviewer in scorers {
    if found.any(group => group.has(reviewer)) { continue }
    found.push(scorers.filter(other => labels[other] == labels[reviewer]))
  }

  found
}

// The indexes of the files without which some of the reviewers who have scores would have no chain
// between them.
pub fn thin_links(sheet: OwnSheet) -> List<Int> {
  claim every index: Int {
    result.has(index)
      == (0 <= index < sheet.applicants.size
        and not are_all_joined(sheet.applicants.without(index), sheet.scorers()))
  }

  scorers = sheet.scorers()
  var found = List<Int>()
  for index in 0..sheet.applicants.size {
    labels =
      labels_of(sheet.applicants[..index] + sheet.applicants[index + 1..], sheet.reviewers.size)
    if scorers.any(reviewer => labels[reviewer] != labels[scorers[0]]) { found.push(index) }
  }

  found
}

// A reading that the page asks for, of the file at this index.
pub data Proposal { reviewer: Int, index: Int }

// One more reading can join only two groups, so it takes one for each group after the first.
pub fn joining_readings(sheet: OwnSheet) -> List<Proposal> {
  claim result.size == max(groups(sheet).size - 1, 0)
  claim every proposal in result {
    sheet.scorers().has(proposal.reviewer)
      and 0 <= proposal.index < sheet.applicants.size
      and not sheet.applicants[proposal.index].is_read_by(proposal.reviewer)
  }

  // Someone from each later group reads a file that the first group has read.
  claim every at, proposal in result {
    proposal.reviewer == groups(sheet)[at + 1][0]
      and sheet.applicants[proposal.index].is_read_by(groups(sheet)[0][0])
  }

  apart = groups(sheet)
  first = apart.first() else return []
  index = sheet.applicants.find_where(file => file.is_read_by(first[0]))
    else panic("everyone in a group has scores")
  prove every group in apart[1..] {
    sheet.scorers().has(group[0]) and not sheet.applicants[index].is_read_by(group[0])
  } by {
    if sheet.applicants[index].is_read_by(group[0]) {
      joins.sharing_joins(sheet.applicants, first[0], group[0])
    }
  }

  apart[1..].map(group => Proposal { reviewer: group[0], index })
}

// Whatever scores are given, making the proposed readings joins everyone.
pub proof fn proposals_join(before: OwnSheet, after: OwnSheet) {
  require joining_readings(before) returns _
  require after.applicants.size == before.applicants.size
  require every index, file in before.applicants {
    every reviewer: Int {
      after.applicants[index].is_read_by(reviewer)
        == (file.is_read_by(reviewer) or joining_readings(before).has(Proposal { reviewer, index }))
    }
  }

  claim are_all_joined(after.applicants, after.scorers())

  apart = groups(before)
  proposals = joining_readings(before)
  prove every index, file in before.applicants {
    every reviewer in 0..file.scores.size {
      if has_scored(file, reviewer) { has_scored(after.applicants[index], reviewer) }
    }
  } by {
    prove after.applicants[index].is_read_by(reviewer)
  }

  prove every at, group in apart { are_joined(after.applicants, group[0], apart[0][0]) } by {
    if at > 0 {
      index = proposals[at - 1].index
      prove proposals[at - 1] == Proposal { reviewer: group[0], index }
      prove proposals.has(Proposal { reviewer: group[0], index })
      prove after.applicants[index].is_read_by(group[0])
      prove after.applicants[index].is_read_by(apart[0][0])
      joins.sharing_joins(after.applicants, group[0], apart[0][0])
    }
  }

  prove every group in apart {
    every reviewer in group { are_joined(after.applicants, apart[0][0], reviewer) }
  } by {
    joins.joins_last(before.applicants, after.applicants, group[0], reviewer)
  }

  prove every reviewer in after.scorers() { before.scorers().has(reviewer) }
}
