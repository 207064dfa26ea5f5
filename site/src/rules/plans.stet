// Ways to add second readings to piles that don't overlap.
import ./assignment { Assignment, Reading }
import ./people { Reviewer, reviewer_count }
import ./story

pub table Plan   | label: Str                  | summary: Str {
  alone          | "No sharing"                | "Each file has one reader"
  chain          | "A thin chain"              | "Three files join four reviewers"
  common         | "Four common files"         | "All read one file from each pile"
  fixed_pairs    | "Fixed pairs"               | "Two readers a file, always the same two"
  rotating_pairs | "Rotating pairs"            | "Two readers a file, in every pairing"
  everything     | "Everyone reads everything" | "Four readers a file"
}

// Whether the file at this place in the owner's pile is shared with another reviewer.
fn Plan.shares(self, owner: Reviewer, place: Int, other: Reviewer) -> Bool {
  match self {
    :alone => false
    :chain => place == 0 and Int(other) == Int(owner) + 1
    :common => place == 0
    :fixed_pairs => Int(other) / 2 == Int(owner) / 2
    :rotating_pairs =>
      Int(other) == (Int(owner) + 1 + place % (reviewer_count - 1)) % reviewer_count
    :everything => true
  }
}

// Applies the plan to the piles that the desk starts with.
pub fn Plan.assignment(self) -> Assignment {
  piles = story.first_desk_piles()
  var shared = copy piles
  for owner in Reviewer.all {
    for place, file in piles.pile(owner) {
      for other in Reviewer.all.filter(other => other != owner and @shares(owner, place, other)) {
        shared.apply(Reading { file, reviewer: owner }, :share(other)) catch _ {
          panic("the piles don't overlap")
        }
      }
    }
  }

  shared
}
