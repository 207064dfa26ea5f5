// Names that look the same are one person's, wherever on a sheet they are.
import random { Rng }
import ./examples { mistake_in, round_robin }
import ./parsing { parse_sheet }
import ./scores { Applicant }

// These are all different people, though most are a small step from another.
const people: List<Text> = [
  "Jo Lee", "JoLee", "Jo-Lee", "Jo\u{200c}Lee", "O'Neil", "ONeil", "O Neil", "O‘Neil",
  "Émile d'Or d'Ax", "Emile d'Or d'Ax", "İpek", "ipek",
]

const spaces =
  " \u{a0}\u{1680}\u{2000}\u{2002}\u{2003}\u{2007}\u{2009}\u{200a}\u{202f}\u{205f}\u{3000}"

// The same name, as another keyboard or program might have written it.
pub fn respelled(name: Str, edit rng: Rng) -> Text {
  kinds = spaces.chars.list()
  var text = ""
  for letter in " {name} ".chars {
    for _ in 0..if letter == ' ' { rng.between(1, 3) } else { 1 } {
      text.add(["\u{200b}", "\u{feff}", "", "", ""][rng.below(5)])
      text.push_char(match letter {
        ' ' => kinds[rng.below(kinds.size)]
        '\'' if rng.below(2) == 0 => '’'
        else => letter
      })
    }
  }

  unicode.trim(text)
}

test "two spellings are one applicant, or one reviewer, just when they're of one name" (seed: u32) {
  var rng = random.new(seed)
  person = people[rng.below(people.size)]
  for other in people {
    first = respelled(person, edit rng)
    second = respelled(other, edit rng)
    files = parse_sheet("Name,Ash,Birch\n{first},3\n{second},,4")?.applicants
    if other == person {
      expect files == [Applicant { name: first, scores: [300, 400] }]
      expect mistake_in("Name,{first},{second}") == (1, :reviewer_twice(second))
    } else {
      expect files?.size == 2 and mistake_in("Name,{first},{second}") is none
    }
  }
}

test "names that differ only in capitals are one reviewer's" {
  expect mistake_in("Name,Ash,ash") == (1, :reviewer_twice("ash"))
  expect mistake_in("Name,Émile,éMILE") == (1, :reviewer_twice("éMILE"))
}

test "a copy's first line is a repeat just when it spells the same reviewers" (seed: u32) {
  var rng = random.new(seed)
  person = people[rng.below(people.size)]
  top = "Name,Ash,{respelled(person, edit rng)}\nAnn,3,4"
  for other in people {
    text = "{top}\nName,{respelled("Ash", edit rng)},{respelled(other, edit rng)}"
    if other == person {
      expect parse_sheet(text) == parse_sheet(top)
    } else {
      expect mistake_in(text)?.0 == 3
    }
  }
}

test "another spelling of a name doesn't count toward the 300" {
  expect parse_sheet("{round_robin(300)}\nA\u{200b}1,,,5")?.spread == ["A1"]
}

test "a missing name is still a mistake, after a name that's only a zero-width space" {
  expect mistake_in("Name,Ash,Birch\n\u{200b},3\n,,4") == (3, :unnamed_applicant)
}
