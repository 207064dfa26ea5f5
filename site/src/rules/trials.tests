import ./people { Reviewer }
import ./plans { Plan }

test "a new deal keeps each reviewer's load, and a lopsided one leaves Stone the best four" {
  assignment = Plan.chain.assignment()
  var readers_of_femi = Set<Reviewer>()
  for committee in invent_committees(30) {
    lopsided = committee.deal_out(assignment, :lopsided)
    expect lopsided != assignment
    expect Reviewer.all.map(reviewer => lopsided.pile(reviewer).size) == [6, 7, 7, 7]
    expect [5, 8, 10, 20].all(file => lopsided.reads(:stone, file))
    readers_of_femi.add(committee.deal_out(assignment, :shuffled).readers(5)[0])
  }

  expect readers_of_femi.size == 4
}

test "without taste, a plan that joins everyone always finds the best six, and the rest refuse" {
  plan = each(
    Plan.alone, Plan.chain, Plan.common, Plan.fixed_pairs, Plan.rotating_pairs, Plan.everything,
  )
  tally = run_trials(invent_committees(30), plan.assignment(), :overlaps, :shuffled, 0)
  expected = story.merits.map(merit => if merit >= 65 { 100 } else { 0 })
  expect tally?.chances() == if plan is :alone | :fixed_pairs { none } else { some(expected) }
}

test "a tally counts each committee's shortlist" {
  committees = [0, 7, 7, 15].map(harshness => Committee {
    search: story.even_piles([harshness, 0, 0, 0]),
    order: candidates(),
  })

  tally = run_trials(committees, Assignment.dealt(), :raw, :shuffled, 0) else panic("refused")

  // The committees find 6, 5, 5 and 4. These are the chances of Femi, Uma, Ines, Dev and Nia.
  expect tally.found() == 50
  expect [5, 20, 8, 3, 13].map(file => tally.chances()[file]) == [100, 75, 25, 75, 25]
}
