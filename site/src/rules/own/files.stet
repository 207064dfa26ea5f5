// Puts a sheet's lines together, into one file for each applicant.
import unicode
import ./scores { Applicant, Score }

// A reviewer has given one applicant two scores. If either won, the order of the lines would matter.
pub data Clash { reviewer: Int, earlier: Score, later: Score }

// `spread` has the names of those whose scores came from more than one line.
pub type Files { by_key: Map<Text, Applicant> = Map(), pub readonly spread: Set<Text> = Set() }

pub fn Files.new() -> Files { Files {} }

pub fn Files.size(self) -> Int { @by_key.size }

pub fn Files.named(self, name: Str) -> read Applicant? { @by_key.get(unicode.name_key(name)) }

// They come in the order in which they were first named.
pub fn Files.applicants(self) -> List<Applicant> { @by_key.values() }

pub fn Files.enter(edit self, line: Applicant) fails Clash {
  key = unicode.name_key(line.name)
  if edit @by_key.get(key) is some(file) {
    scores = combined(file.scores, line.scores)
    if file.reader_count() > 0 and line.reader_count() > 0 { @spread.add(file.name) }
    file.scores = scores
  } else {
    @by_key[key] = line
  }
}

fn combined(held: [Score?], added: [Score?]) -> List<Score?> fails Clash {
  require held.size == added.size

  var scores = List<Score?>()
  for reviewer, cell in added {
    if held[reviewer] is some(earlier) and cell is some(later) and earlier != later {
      fail Clash { reviewer, earlier, later }
    }

    scores.push(if cell is none { held[reviewer] } else { cell })
  }

  scores
}
