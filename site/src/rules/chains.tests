import ./examples { Entry, sheet_of }

const two_pairs: List<Entry> = [(:stone, 0, 50), (:brook, 0, 50), (:marsh, 1, 50), (:vale, 1, 50)]

test "two pairs are two groups" {
  sheet = sheet_of(two_pairs)
  expect groups(sheet) == [[:stone, :brook], [:marsh, :vale]]
  expect shared_files(sheet, :vale, :marsh) == [1]
  expect find_chain(sheet, :stone, :vale) is none
}

test "one more file joins them, by way of everyone" {
  sheet = sheet_of(two_pairs + [(:brook, 2, 50), (:marsh, 2, 50)])
  expect groups(sheet) == [[:stone, :marsh, :brook, :vale]]
  expect find_chain(sheet, :stone, :vale) == some([:stone, :brook, :marsh, :vale])
  expect find_chain(sheet, :marsh, :stone) == some([:marsh, :brook, :stone])
}

test "groups match a flood over the shared files" (entries: List<Entry>) {
  sheet = sheet_of(entries)
  var labels = [0, 1, 2, 3]
  for _ in 0..4 {
    for (a, file, _) in entries {
      for b in Reviewer.all.filter(other => sheet.has_scored(other, file)) {
        labels[Int(a)] = min(labels[Int(a)], labels[Int(b)])
      }
    }
  }

  readers = Reviewer.all.filter(reviewer => entries.any(entry => entry.0 == reviewer))
  flooded = [0, 1, 2, 3].map(label => readers.filter(reviewer => labels[Int(reviewer)] == label))
  expect groups(sheet) == flooded.filter(group => not group.is_empty())
}
