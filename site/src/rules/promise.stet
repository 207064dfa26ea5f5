// The essay's main promise, proved for any merits, harshness and piles.
part of outcome

// With no personal taste, and a chain between every two reviewers who have files, "Use shared
// files" ranks everyone in order of merit, and so invites the best six.
pub proof fn shared_files_find_the_best(search: Search) {
  require search.taste == 0
  require every a: Reviewer {
    every b: Reviewer {
      search.sheet().is_idle(a) or search.sheet().is_idle(b) or are_linked(search.sheet(), a, b)
    }
  }

  claim decide(search, :overlaps) is not none
  claim if decide(search, :overlaps) is some(outcome) { outcome.follows_merit(search) }

  if decide(search, :overlaps) is some(outcome) { ranking_follows_merit(search, outcome) }
}

pub spec fn Outcome.follows_merit(self, search: Search) -> Bool {
  @standings.map(standing => standing.file) == search.by_merit()
    and @shortlist().map(standing => standing.file) == search.deserving()
    and @missed(search).is_empty()
}

proof fn ranking_follows_merit(search: Search, decided: Outcome) {
  require search.taste == 0 and decide(search, :overlaps) == decided
  claim decided.follows_merit(search)

  sheet = search.sheet()
  prove not sheet.is_idle(search.assignment.readers(0)[0])
  first = Reviewer.all.first_where(other => not sheet.is_idle(other)) else never
  shift = decided.added[Int(first)] - 10 * search.harshness[Int(first)]

  // The estimates are exact, so each correction is its reviewer's harshness plus one common shift.
  prove undoes_gaps(decided.added, sheet)
  prove every reviewer: Reviewer {
    sheet.is_idle(reviewer)
      or decided.added[Int(reviewer)] == 10 * search.harshness[Int(reviewer)] + shift
  } by {
    estimates_match_the_truth(search, reviewer, first)
  }

  prove every standing in decided.standings {
    standing.score == 10 * search.merits[standing.file] + shift
  } by {
    score_is_merit(search, decided.added, shift, standing.file)
  }

  // A shift changes no order, and ties are broken alike.
  only_one_order(search, decided.standings.map(standing => standing.file))
  prove decided.shortlist().map(standing => standing.file) == search.deserving()

  missed = decided.missed(search)
  prove if missed.first() is some(file) { missed.has(file) }
}

// If the corrections cancel each reader's harshness, up to one shift, a file is left with its
// merit.
proof fn score_is_merit(search: Search, added: [Tenths], shift: Int, file: Candidate) {
  require search.taste == 0 and added.size == reviewer_count
  require every reviewer: Reviewer {
    search.sheet().is_idle(reviewer)
      or added[Int(reviewer)] == 10 * search.harshness[Int(reviewer)] + shift
  }

  claim final_score(search.sheet(), added, file) == 10 * search.merits[file] + shift

  sheet = search.sheet()
  merit = 10 * search.merits[file] + shift
  count = Reviewer.all.count(reviewer => sheet.has_scored(reviewer, file))
  prove sheet.has_scored(search.assignment.readers(file)[0], file)
  prove every reviewer: Reviewer {
    if sheet.score(reviewer, file) is some(score) { 10 * score + added[Int(reviewer)] == merit }
  }

  prove count > 0
  prove nearest(merit * count, count) == merit by { cases count }
}

proof fn only_one_order(search: Search, files: [Candidate]) {
  require every file: Candidate { files.has(file) }
  require every later in 0..files.size {
    every earlier in 0..later { search.is_better(files[earlier], files[later]) }
  }

  claim files == search.by_merit()

  same_members_sorted(files, search.by_merit(), (one, other) => search.is_better(one, other))
}
