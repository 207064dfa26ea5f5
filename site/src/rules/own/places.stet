// Places and marks for real people, which the alphabet never decides.
import extra/text_order
import ./scores { Hundredths }

pub const max_interviews = 30
pub type Interviews = Int where 1 <= it <= max_interviews

pub table Mark | label: Str {
  interview    | "Interview"
  tied         | "Tied at the line"
}

pub data Averages { name: Text, corrected: Hundredths, raw: Hundredths }
pub data Placing { averages: Averages, place: Int, raw_place: Int, mark: Mark? }

// Names that the alphabet can't tell apart go by their bytes, and not by their order in the sheet.
pub fn alphabetical(name: Str) -> (Text, Text) { (text_order.sort_key(name), name) }

fn placing_in(field: [Averages], own: Averages, interviews: Interviews) -> Placing {
  ahead = field.count(other => other.corrected > own.corrected)
  level_or_ahead = field.count(other => other.corrected >= own.corrected)
  mark: Mark? = if ahead >= interviews {
    none
  } else if level_or_ahead > interviews {
    :tied
  } else {
    :interview
  }

  Placing {
    averages: own,
    place: ahead + 1,
    raw_place: field.count(other => other.raw > own.raw) + 1,
    mark,
  }
}

pub spec fn is_placed(placing: Placing, field: [Averages], interviews: Int) -> Bool {
  own = placing.averages
  tie_size = field.count(other => other.corrected == own.corrected)
  left = interviews - (placing.place - 1)
  placing.place == 1 + field.count(other => other.corrected > own.corrected)
    and placing.raw_place == 1 + field.count(other => other.raw > own.raw)
    and (placing.mark is none) == (placing.place > interviews)
    and (placing.mark == :tied) == (0 < left < tie_size)
}

pub fn rank(field: [Averages], interviews: Interviews) -> List<Placing> {
  claim is_permutation(result.map(placing => placing.averages), field)
  claim every at in 1..result.size {
    result[at - 1].averages.corrected >= result[at].averages.corrected
  }

  claim every placing in result { is_placed(placing, field, interviews) }

  // Nobody is treated worse than someone whose score is no higher.
  claim every a in result {
    every b in result {
      if a.averages.corrected >= b.averages.corrected {
        a.place <= b.place
          and (if b.mark == :interview { a.mark == :interview })
          and (if b.mark == :tied { a.mark is not none })
      }
    }
  }

  // No interview goes unused, and no more are promised than there are.
  claim every at, placing in result {
    if at < interviews { placing.mark is not none } else { placing.mark != :interview }
  }

  ordered = field.sorted_by(own => alphabetical(own.name)).sorted_by(own => -own.corrected)
  prove every at, own in ordered {
    field.count(other => other.corrected > own.corrected) <= at
      and at < field.count(other => other.corrected >= own.corrected)
  } by {
    position_is_within_tie(ordered, at)
  }

  ordered.map(own => placing_in(field, own, interviews))
}

proof fn position_is_within_tie(ordered: [Averages], at: Int) {
  require 0 <= at < ordered.size
  require every i, a in ordered {
    every j, b in ordered {
      if i <= j { a.corrected >= b.corrected }
    }
  }

  claim ordered.count(other => other.corrected > ordered[at].corrected) <= at
  claim ordered.count(other => other.corrected >= ordered[at].corrected) > at
}

pub proof fn rank_ignores_order(a: [Averages], b: [Averages], interviews: Interviews) {
  require is_permutation(a, b)
  require rank(a, interviews) returns _ and rank(b, interviews) returns _
  claim every placing in rank(a, interviews) { rank(b, interviews).has(placing) }
}
