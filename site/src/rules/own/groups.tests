import ./examples { Column, Entry, Index, sheet_of }
import ./scores { OwnScore }

// The slow way is to keep adding anyone who shares a file with someone who's been reached.
fn reached_from(start: Int, entries: [Entry]) -> List<Int> {
  var reached: List<Int> = [start]
  for _ in 0..6 {
    for (a, index, _) in entries {
      for (b, other_index, _) in entries {
        if index == other_index and reached.has(a) and not reached.has(b) { reached.push(b) }
      }
    }
  }

  reached.sorted()
}

test "groups and thin links agree with a slow search" (entries: List<Entry>) {
  sheet = sheet_of(entries)
  var expected = List<List<Int>>()
  for column in 0..6 {
    group = reached_from(column, entries)
    if group[0] == column and entries.any(entry => entry.0 == column) { expected.push(group) }
  }

  expect groups(sheet) == expected
  if expected.size != 1 { return }
  for index in 0..8 {
    others = entries.filter(entry => entry.1 != index)
    expect thin_links(sheet).has(index) == (reached_from(expected[0][0], others) != expected[0])
  }
}

test "the proposed readings give a chain, whatever the scores" (
  entries: List<Entry>,
  score: OwnScore,
) {
  made = joining_readings(sheet_of(entries))
    .map(proposal => (Column(proposal.reviewer), Index(proposal.index), score))
  expect groups(sheet_of(entries + made)).size == min(entries.size, 1)
}

test "no reading saves more than one proposal, so fewer wouldn't do" (entries: List<Entry>) {
  needed = joining_readings(sheet_of(entries)).size
  for column in 0..6 {
    for index in 0..8 {
      extra: List<Entry> = [(column, index, 0)]
      expect joining_readings(sheet_of(entries + extra)).size >= needed - 1
    }
  }
}

test "a file is a thin link even if it's all that one of its readers read" {
  expect thin_links(sheet_of([(0, 0, 10), (0, 1, 20), (1, 1, 30)])) == [1]
}

test "a lone reviewer rests on no file" {
  expect thin_links(sheet_of([(2, 0, 10)])) == [] and thin_links(sheet_of([])) == []
}
