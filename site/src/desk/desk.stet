// The search that the reader rearranges. Only this file can change it, so the claims here cover
// every drag, menu and button.
must only panic explicitly

import extra/undo { History }
import ../rules/assignment { Assignment, Change, Reading, Refusal }
import ../rules/people { Reviewer, candidate_count, name_of, reviewer_count }
import ../rules/plans { Plan }
import ../rules/search { Harshness, Search, Taste }
import ../rules/story

const hint = "Drag a file to another pile, or click it for a menu."

// Whatever is done at the desk, its candidates have the merits that the essay began with.
type EssaySearch = Search where it.merits == story.merits
type Steps = History<Assignment> where it.max_steps > 0

pub var search: EssaySearch = story.hidden_harshness()
var history: Steps = History<Assignment>.new()

// Says what the last step did, or why it was refused.
pub var notice: Text = hint
pub var was_refused = false

pub live sheet = @search.sheet()
pub live can_undo = @history.can_undo()
pub live is_untouched = @search.assignment == story.first_desk_piles()

// The piles that Undo would bring back, if any.
spec fn last_step(steps: History<Assignment>) -> Assignment? {
  var rest = steps, piles = Assignment.dealt()
  is_undone = rest.undo(edit piles)
  if is_undone { piles } else { none }
}

pub fn reassign(reading: Reading, change: Change) {
  claim @search.is_rearranged(old @search)
  claim @was_refused == ((old @search.assignment).refusal(reading, change) is not none)
  claim if @was_refused {
    identical(@search, old @search) and identical(@history, old @history)
  } else {
    @search.assignment.is_after(old @search.assignment, reading, change)
      and last_step(@history) == old @search.assignment
  }

  before = copy @search.assignment
  @search.reassign(reading, change) catch refusal {
    (@notice, @was_refused) = (explain(reading, refusal), true)
    return
  }

  @history.record(before)
  announce(describe(reading, change))
}

pub fn undo() {
  claim @search.is_rearranged(old @search)
  claim @search.assignment == (last_step(old @history) else old @search.assignment)

  if @history.undo(edit @search.assignment) { announce("Your last change is undone.") }
}

pub fn start_over() {
  claim @search.is_rearranged(old @search)
  claim @search.assignment == story.first_desk_piles()
  claim if @search != old @search { last_step(@history) == old @search.assignment }

  rearrange(story.first_desk_piles(), hint)
}

pub fn adopt(plan: Plan) {
  claim @search.is_rearranged(old @search) and @search.assignment == plan.assignment()
  claim if @search != old @search { last_step(@history) == old @search.assignment }

  rearrange(plan.assignment(), "The desk now has the plan “{plan.label}”.")
}

fn rearrange(assignment: Assignment, news: Str) {
  claim @search.is_rearranged(old @search) and @search.assignment == assignment
  claim if assignment == old @search.assignment {
    identical(@history, old @history)
  } else {
    last_step(@history) == old @search.assignment
  }

  if assignment != @search.assignment {
    @history.record(replace(edit @search.assignment, assignment))
  }

  announce(news)
}

// These two clear the notice, since any scores that it quotes are now out of date.
pub fn set_harshness(reviewer: Reviewer, harshness: Harshness) {
  claim @search.is_retempered(old @search) and identical(@history, old @history)
  claim @search.taste == old @search.taste and every other: Reviewer {
    @search.harshness[Int(other)]
      == if other == reviewer { harshness } else { (old @search.harshness)[Int(other)] }
  }

  @search.harshness[Int(reviewer)] = harshness
  announce(hint)
}

pub fn set_taste(taste: Taste) {
  claim @search.is_retempered(old @search) and identical(@history, old @history)
  claim @search.taste == taste and @search.harshness == old @search.harshness

  @search.taste = taste
  announce(hint)
}

fn announce(news: Str) {
  @notice = news
  @was_refused = false
}

fn describe(reading: Reading, change: Change) -> Text {
  name = name_of(reading.file)
  first = reading.reviewer.label
  first_score = @search.score(reading.reviewer, reading.file)
  match change {
    :share(to) =>
      "{to.label} gives {name} {@search.score(to, reading.file)}, where {first} gave {first_score}."
    :move(to) => "{name}’s file moves from {first} to {to.label}. Its merit is still {@search.merits[reading.file]}."
    :withdraw => "{first} no longer reads {name}’s file."
  }
}

fn explain(reading: Reading, refusal: Refusal) -> Text {
  name = name_of(reading.file)
  match refusal {
    :already_reads(reviewer) =>
      "{reviewer.label} already has {name}’s file, and nobody reads one twice."
    :only_reader => "Somebody has to read {name}’s file."
    :not_in_pile => "{reading.reviewer.label} no longer has {name}’s file."
  }
}

// The prover needs an example of a var's type before it will prove a claim that reads the var.
pub spec fn example_search() -> Search {
  Search(story.merits, [[0; reviewer_count]; candidate_count])
}
