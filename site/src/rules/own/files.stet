// Puts a sheet's lines together, into one file for each applicant.
import ./names { name_key }
import ./scores { Applicant, OwnScore, max_reviewers }

// What one line of the box says of an applicant, which may be just a part of their file.
pub data Line { name: Text, scores: List<OwnScore?> } where scores.size <= max_reviewers

// A reviewer has given one applicant two scores. If either won, the order of the lines would
// matter.
pub data Clash { reviewer: Int, earlier: OwnScore, later: OwnScore }

spec fn holds(scores: [OwnScore?], reviewer: Int, score: OwnScore) -> Bool {
  0 <= reviewer < scores.size and scores[reviewer] == score
}

spec fn is_named(lines: [Line], key: Str) -> Bool {
  any line in lines { name_key(line.name) == key }
}

spec fn is_given(lines: [Line], key: Str, reviewer: Int, score: OwnScore) -> Bool {
  any line in lines {
    name_key(line.name) == key and holds(line.scores, reviewer, score)
  }
}

spec fn disagree(a: [OwnScore?], b: [OwnScore?]) -> Bool {
  any reviewer, cell in a {
    cell is not none and b.get(reviewer) is some(some(other)) and cell != other
  }
}

// `spread` has the names of those whose scores came from more than one line.
pub type Files {
  by_key: Map<Text, Applicant> = Map(),
  pub readonly spread: Set<Text> = Set(),
  entered: ProofOnly<List<Line>> = proof_only([]),
}
  claim every line in @entered { name_key(line.name) returns _ }
  // Each name has one file, with every score from its lines and no others.
  claim every key: Text { @by_key.has(key) == is_named(@entered, key) }
  claim every key, file in @by_key {
    name_key(file.name) == key and every reviewer: Int, score: OwnScore {
      holds(file.scores, reviewer, score) == is_given(@entered, key, reviewer, score)
    }
  }

pub fn Files.new() -> Files {
  claim result.entered.is_empty()

  Files {}
}

pub fn Files.size(self) -> Int { @by_key.size }

pub fn Files.named(self, name: Str) -> read Applicant? { @by_key.get(name_key(name)) }

// They come in the order in which they were first named.
pub fn Files.applicants(self) -> List<Applicant> { @by_key.values() }

pub fn Files.enter(edit self, line: Line) fails Clash {
  claim fails == any earlier in old @entered {
    name_key(earlier.name) == name_key(line.name) and disagree(earlier.scores, line.scores)
  }

  claim @entered == if fails { old @entered } else { old @entered + [line] }

  // A name stays as it was first spelled, and no score is ever replaced or lost.
  claim if not is_named(old @entered, name_key(line.name)) {
    @named(line.name) == Applicant { name: line.name, scores: line.scores }
  }

  claim every key, file in old @by_key {
    @by_key[key].name == file.name and every reviewer, cell in file.scores {
      cell is none or @by_key[key].scores[reviewer] == cell
    }
  }

  key = name_key(line.name)
  if edit @by_key.get(key) is some(file) {
    scores = combined(file.scores, line.scores)
    if file.reader_count() > 0 and line.scores.any(cell => cell is not none) {
      @spread.add(file.name)
    }

    file.scores = scores
  } else {
    @by_key[key] = Applicant { name: line.name, scores: line.scores }
  }

  @entered = proof_only(@entered + [line])
}

fn combined(held: [OwnScore?], added: [OwnScore?]) -> List<OwnScore?> fails Clash {
  require held.size == added.size
  claim fails == disagree(held, added)
  claim if succeeds {
    result.size == held.size and every reviewer: Int, score: OwnScore {
      holds(result, reviewer, score)
        == (holds(held, reviewer, score) or holds(added, reviewer, score))
    }
  }

  var scores = List<OwnScore?>()
  for reviewer, cell in added {
    if held[reviewer] is some(earlier) and cell is some(later) and earlier != later {
      fail Clash { reviewer, earlier, later }
    }

    scores.push(if cell is none { held[reviewer] } else { cell })
  }

  scores
}

proof fn same_scores(a: [OwnScore?], b: [OwnScore?]) {
  require a.size == b.size
  require every reviewer: Int, score: OwnScore {
    holds(a, reviewer, score) == holds(b, reviewer, score)
  }

  claim a == b
}

// However the same scores are spread over lines, and in whatever order, they make the same files.
pub proof fn layout_is_ignored(a: Files, b: Files) {
  require every key: Text { is_named(a.entered, key) == is_named(b.entered, key) }
  require every key: Text, reviewer: Int, score: OwnScore {
    is_given(a.entered, key, reviewer, score) == is_given(b.entered, key, reviewer, score)
  }

  require every key, file in a.by_key {
    if b.by_key.get(key) is some(other) {
      other.name == file.name and other.scores.size == file.scores.size
    }
  }

  claim is_permutation(a.applicants(), b.applicants())

  prove every key, file in a.by_key { b.by_key.get(key) == file } by {
    same_scores(file.scores, b.by_key[key].scores)
  }

  permutation_of_equal_maps(a.by_key, b.by_key)
}
