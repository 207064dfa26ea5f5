import ./examples { Entry, sheet_of }

test "gaps add up along a chain, and stop where it ends" {
  sheet =
    sheet_of([(:stone, 0, 40), (:marsh, 0, 52), (:marsh, 1, 70), (:brook, 1, 65), (:vale, 2, 50)])
  expect harshness_gap(sheet, :stone, :marsh) == 120
  expect harshness_gap(sheet, :marsh, :brook) == -50
  expect harshness_gap(sheet, :stone, :brook) == 70
  expect harshness_gap(sheet, :stone, :vale) is none
}

test "files that disagree are averaged" {
  sheet = sheet_of([(:stone, 0, 40), (:marsh, 0, 52), (:stone, 1, 70), (:marsh, 1, 73)])
  expect harshness_gap(sheet, :stone, :marsh) == 75
}

test "the fullest sheet, with the widest gaps, doesn't overflow" {
  sheet = Sheet { rows: [[0, 100, 0, 100]; 24] }
  expect harshness_gap(sheet, :stone, :vale) == 1000
}

test "every pattern of sharing gives the true gap, or none" {
  pattern = each(0..64)
  harshness = [9, -4, 0, 13]
  var entries = List<Entry>()
  for file, (a, b) in [(0, 1), (0, 2), (0, 3), (1, 2), (1, 3), (2, 3)] {
    if ((pattern >> file) & 1) == 0 { continue }
    for at in [a, b] {
      entries.push((Reviewer.all[at], file, 30 + 7 * file - harshness[at]))
    }
  }

  sheet = sheet_of(entries)
  for a in Reviewer.all {
    for b in Reviewer.all {
      gap = 10 * (harshness[Int(a)] - harshness[Int(b)])
      expect harshness_gap(sheet, a, b) == if are_linked(sheet, a, b) { some(gap) } else { none }
    }
  }
}

// The slow way to the same fit is to guess merits from harshness, and harshness from merits, until
// they settle.
fn settled_harshness(sheet: Sheet) -> [F64; 4] {
  var harshness = [0.0; 4]
  for _ in 0..1500 {
    var shortfalls = [0.0; 4], counts = [0.0; 4]
    for row in sheet.rows {
      var total = 0.0, readers = 0.0
      for at, cell in row {
        score = cell else continue
        total += F64(score) + harshness[at]
        readers += 1.0
      }

      for at, cell in row {
        score = cell else continue
        shortfalls[at] += total / readers - F64(score)
        counts[at] += 1.0
      }
    }

    for at in 0..4 { harshness[at] = shortfalls[at] / max(counts[at], 1.0) }
  }

  harshness
}

test "the estimate is the least-squares fit" (entries: List<Entry>) {
  set_time_limit(120s)
  sheet = sheet_of(entries)
  settled = settled_harshness(sheet)
  for a in Reviewer.all {
    for b in Reviewer.all {
      gap = harshness_gap(sheet, a, b) else continue
      expect (F64(gap) - 10.0 * (settled[Int(a)] - settled[Int(b)])).abs() <= 0.501
    }
  }
}
