import ./chains { groups, shared_files }
import ./people { pairs }
import ./sheet { Sheet }

fn sheet_for(plan: Plan) -> Sheet {
  var search = story.hidden_harshness()
  search.assignment = plan.assignment()
  search.sheet()
}

fn overlaps(plan: Plan) -> List<Int> {
  pairs().map(((a, b)) => shared_files(sheet_for(plan), a, b).size)
}

test "each plan shares what its summary says" {
  expect Plan.all.map(plan => plan.assignment().reading_count()) == [24, 27, 36, 48, 48, 96]
  expect Plan.all.map(plan => groups(sheet_for(plan)).size) == [4, 1, 1, 2, 1, 1]
  expect overlaps(:chain) == [1, 0, 0, 1, 0, 1]
  expect overlaps(:common) == [4, 4, 4, 4, 4, 4]
  expect overlaps(:fixed_pairs) == [12, 0, 0, 0, 0, 12]
  expect overlaps(:rotating_pairs) == [4, 4, 4, 4, 4, 4]
}
