// The search that the reader rearranges.
import extra/undo { History }
import ../rules/assignment { Assignment, Change, Reading, Refusal }
import ../rules/people { Reviewer, name_of }
import ../rules/search { Harshness, Taste }
import ../rules/story

const hint = "Drag a file to another pile, or click it for a menu."

pub var search = story.hidden_harshness()
var history = History<Assignment>.new()

// Says what the last step did, or why it was refused.
pub var notice: Text = hint
pub var was_refused = false

pub live sheet = @search.sheet()
pub live can_undo = @history.can_undo()
pub live is_untouched = @search.assignment == story.hidden_harshness().assignment

pub fn reassign(reading: Reading, change: Change) {
  before = copy @search.assignment
  @search.reassign(reading, change) catch refusal {
    (@notice, @was_refused) = (explain(reading, refusal), true)
    return
  }

  @history.record(before)
  announce(describe(reading, change))
}

pub fn undo() {
  if @history.undo(edit @search.assignment) { announce("Your last change is undone.") }
}

pub fn start_over() { rearrange(story.hidden_harshness().assignment, hint) }

pub fn rearrange(assignment: Assignment, news: Str) {
  if assignment != @search.assignment {
    @history.record(replace(edit @search.assignment, assignment))
  }

  announce(news)
}

// These two clear the notice, since any scores that it quotes are now out of date.
pub fn set_harshness(reviewer: Reviewer, harshness: Harshness) {
  @search.harshness[Int(reviewer)] = harshness
  announce(hint)
}

pub fn set_taste(taste: Taste) {
  @search.taste = taste
  announce(hint)
}

fn announce(news: Str) {
  @notice = news
  @was_refused = false
}

fn describe(reading: Reading, change: Change) -> Text {
  name = name_of(reading.file)
  first = reading.reviewer.label
  first_score = @search.score(reading.reviewer, reading.file)
  match change {
    :share(to) =>
      "{to.label} gives {name} {@search.score(to, reading.file)}, where {first} gave {first_score}."
    :move(to) => "{name}’s file moves from {first} to {to.label}. Its merit is still {@search.merits[reading.file]}."
    :withdraw => "{first} no longer reads {name}’s file."
  }
}

fn explain(reading: Reading, refusal: Refusal) -> Text {
  name = name_of(reading.file)
  match refusal {
    :already_reads(reviewer) =>
      "{reviewer.label} already has {name}’s file, and nobody reads one twice."
    :only_reader => "Somebody has to read {name}’s file."
    :not_in_pile => "{reading.reviewer.label} no longer has {name}’s file."
  }
}
