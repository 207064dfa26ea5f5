// Puts the same candidates before many invented committees, and counts who gets an interview.
import random { Rng }
import ./assignment { Assignment }
import ./outcome { decide }
import ./people { Candidate, candidate_count, candidates, shortlist_size }
import ./ranking { Method }
import ./rounding { divide_rounded }
import ./search { Search, Taste, max_harshness }
import ./story
import ./tenths { Tenths }

// Each committee gets the files in a new order, except that the `kept` best ones stay put.
pub table Deal | label: Str        | kept: Int {
  lopsided     | "One strong pile" | 4
  shuffled     | "Random piles"    | 0
}

// `order` is how the files come out when this committee shuffles them.
pub type Committee { search: Search, order: List<Candidate> }

// How many of the committees invited each candidate.
pub data Tally { committees: Int, interviews: List<Int> }
  where committees > 0
    and interviews.size == candidate_count
    and interviews.all(count => 0 <= count <= committees)

// They're the same on every visit, so that the essay can quote their results.
pub fn invent_committees(count: Size) -> List<Committee> {
  var rng = random.new(2)
  List.filled_by(count, _ => invent_committee(edit rng))
}

fn invent_committee(edit rng: Rng) -> Committee {
  var search = Search(story.merits, story.random_likings(edit rng))
  for edit harshness in search.harshness { harshness = rng.between(-max_harshness, max_harshness) }
  Committee { search, order: rng.sample(candidates(), candidate_count) }
}

fn Committee.deal_out(self, assignment: Assignment, deal: Deal) -> Assignment {
  kept = @search.by_merit()[..deal.kept]
  loose = candidates().filter(file => not kept.has(file))
  var places = candidates()
  for at, file in @order.filter(file => not kept.has(file)) { places[file] = loose[at] }
  assignment.redealt(places)
}

// Returns none if the method refuses this assignment.
pub fn run_trials(
  committees: [Committee],
  assignment: Assignment,
  method: Method,
  deal: Deal,
  taste: Taste,
) -> Tally? {
  var interviews = List.filled(candidate_count, 0)
  for committee in committees {
    var search = copy committee.search
    search.taste = taste
    search.assignment = committee.deal_out(assignment, deal)
    outcome = try decide(search, method)
    for standing in outcome.shortlist() { interviews[standing.file] += 1 }
  }

  Tally { committees: committees.size, interviews }
}

// Rounds an average on a scale from 0 to `top`, but never onto either end, since those are read as
// "never" and "always".
fn round_inside(total: Int, count: Int, top: Int) -> Int {
  require count > 0 and top > 1 and 0 <= total <= top * count
  claim (result * count - total).abs() < count
  claim (result == 0) == (total == 0) and (result == top) == (total == top * count)

  if total == 0 { return 0 }
  if total == top * count { return top }
  divide_rounded(total, count).clamp(1, top - 1)
}

// How many of the best six a committee invited, on average.
pub fn Tally.found(self) -> Tenths {
  spec best = story.deserving()
  claim (result * @committees - 10 * best.sum(file => @interviews[file])).abs() < @committees

  // A plan gets full marks just when no committee passed over any of them.
  claim (result == 10 * shortlist_size) == every file in best { @interviews[file] == @committees }

  deserving = story.deserving()
  proof full_sum(deserving, @interviews, @committees)
  round_inside(10 * deserving.sum(file => @interviews[file]), @committees, 10 * shortlist_size)
}

// Some files' counts reach their largest possible sum only if each count is at its largest.
proof fn full_sum(files: [Candidate], counts: [Int], most: Int) {
  require counts.size == candidate_count and every count in counts { count <= most }

  spec total = files.sum(file => counts[file])
  claim total <= files.size * most
  claim (total == files.size * most) == every file in files { counts[file] == most }

  if not files.is_empty() { full_sum(files[..files.size - 1], counts, most) }
}

// Each candidate's chance of an interview, as a percentage.
pub fn Tally.chances(self) -> List<Int> {
  claim result.size == candidate_count
  claim every file, count in @interviews {
    (result[file] * @committees - 100 * count).abs() < @committees
  }

  // Someone looks certain, or hopeless, just when every committee agreed.
  claim every file, count in @interviews {
    (result[file] == 100) == (count == @committees) and (result[file] == 0) == (count == 0)
  }

  @interviews.map(count => round_inside(100 * count, @committees, 100))
}
