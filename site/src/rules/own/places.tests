fn marks(scores: [Int], interviews: Interviews) -> Text {
  field = scores.map(score => Averages { name: "", corrected: score, raw: 0 })
  rank(field, interviews).map(it => "{it.place} {it.mark?.name else "-"}").join(", ")
}

test marks {
  [], 1                => ""
  [5, 9], 30           => "1 interview, 2 interview"
  [5, 9, 9], 1         => "1 tied, 1 tied, 3 -"
  [5, 9, 9], 2         => "1 interview, 1 interview, 3 -"
  [-5, -9, -9, -10], 2 => "1 interview, 2 tied, 2 tied, 4 -"
  [5, 5, 9, 9], 2      => "1 interview, 1 interview, 3 -, 3 -"
}

test "equal figures are listed alphabetically, whatever their order in the sheet" {
  names: List<Text> = ["A2", "A10", "ann", "Bo", "Emile", "Émile", "Zed"]
  field = names.map(name => Averages { name, corrected: 100, raw: 0 })
  for given in [field, field.reversed()] {
    expect rank(given, 6).map(placing => placing.averages.name) == names
  }
}
