// Uses the desk's real controls at random, and compares what it shows with a plain model.
import random { Rng }
import test_tabs { BrowserTab, css, open_tab }
import ../rules/people { candidates }
import ./steps { card, choose, pile, put_plan_on_desk, shown }

with test_tabs

type Readings = Set<Reading>

// `earlier` has every arrangement that Undo can go back to.
data Model { readings: Readings, earlier: List<Readings> = [], harshness: List<Int> }

fn readings_of(assignment: Assignment) -> Readings {
  Set.of(Reviewer.all.flat_map(reviewer => assignment.pile(reviewer)
    .map(file => Reading { file, reviewer })))
}

fn first_readings() -> Readings { readings_of(story.first_desk_piles()) }

fn Model.files(self, reviewer: Reviewer) -> List<Int> {
  candidates().filter(file => @readings.has(Reading { file, reviewer })).map(file => Int(file))
}

fn Model.arrange(edit self, readings: Readings) {
  if readings != @readings { @earlier.push(replace(edit @readings, readings)) }
}

// Returns false if it's refused.
fn Model.hand(edit self, reading: Reading, change: Change) -> Bool {
  var next = copy @readings
  if change is :share(to) | :move(to) {
    if next.has(Reading { ..reading, reviewer: to }) { return false }
    next.add(Reading { ..reading, reviewer: to })
  }

  if change is :move(_) | :withdraw { _ = next.swap_remove(reading) }
  if not Reviewer.all.any(reviewer => next.has(Reading { ..reading, reviewer })) { return false }
  @arrange(next)
  true
}

// Spreads out from one pile, to each pile that has a file which was reached already.
fn Model.is_joined(self) -> Bool {
  piles = Reviewer.all.map(reviewer => @files(reviewer)).filter(files => not files.is_empty())
  var reached = copy piles[0]
  for _ in piles {
    for files in piles {
      if files.any(file => reached.has(file)) { reached.extend(files) }
    }
  }

  Set.of(reached).size == candidate_count
}

fn expect_to_show(tab: BrowserTab, model: Model) {
  for reviewer in Reviewer.all {
    harshness = model.harshness[Int(reviewer)]
    cards = model.files(reviewer).map(file => "{name_of(file)} {story.merits[file] - harshness}")
    expect pile(tab, reviewer.name) == cards.join(", ")
  }

  expect shown(tab, ".workload") == "{model.readings.size} readings"
  expect shown(tab, ".tally")
    == if model.is_joined() { "6 of the best 6" } else { "No fair answer" }
  expect tab.is_disabled("Undo") == model.earlier.is_empty()
  expect tab.is_disabled("Reset") == (model.readings == first_readings())
}

type Control =
  | drag_share
  | drag_move
  | menu_share
  | menu_move
  | menu_withdraw
  | undo
  | reset
  | plan
  | slider

fn use(tab: BrowserTab, edit model: Model, edit rng: Rng, control: Control) {
  file = rng.below(candidate_count)
  readers = Reviewer.all.filter(reviewer => model.files(reviewer).has(file))
  reading = Reading { file, reviewer: readers[rng.below(readers.size)] }
  to = Reviewer.all[(Int(reading.reviewer) + rng.between(1, 3)) % reviewer_count]
  match control {
    :drag_share | :drag_move => {
      tab.click(if control is :drag_share { "Drag to share" } else { "Drag to move" })
      tab.drag(card(reading.reviewer.name, name_of(file)), css(".pile.by-{to.name}"))
      is_accepted = model.hand(reading, if control is :drag_share { :share(to) } else { :move(to) })
      expect shown(tab, ".refused").is_empty() == is_accepted
    }
    :menu_share => use_menu(tab, edit model, reading, :share(to), "Share with {to.label}")
    :menu_move => use_menu(tab, edit model, reading, :move(to), "Move to {to.label}")
    :menu_withdraw => use_menu(tab, edit model, reading, :withdraw, "Take it off this pile")
    :undo => if model.earlier.pop() is some(readings) {
      tab.click("Undo")
      model.readings = readings
      expect shown(tab, ".notice") == "Your last change is undone."
    }
    :reset => if model.readings != first_readings() {
      tab.click("Reset")
      model.arrange(first_readings())
    }
    :plan => {
      plan = Plan.all[rng.below(Plan.all.size)]
      put_plan_on_desk(tab, plan.label)
      model.arrange(readings_of(plan.assignment()))
      expect shown(tab, ".notice") == "The desk now has the plan “{plan.label}”."
    }
    :slider => {
      model.harshness[Int(to)] = rng.between(-15, 15)
      tab.type(css("#desk .by-{to.name} input"), "{-model.harshness[Int(to)]}")
    }
  }
}

fn use_menu(tab: BrowserTab, edit model: Model, reading: Reading, change: Change, label: Str) {
  tab.click(card(reading.reviewer.name, name_of(reading.file)))
  is_accepted = model.hand(reading, change)
  expect tab.is_enabled(label) == is_accepted
  if is_accepted { tab.click(label) } else { tab.press("escape") }
}

test "the desk agrees with a plain model, and Undo retraces every change" {
  set_time_limit(5m)
  var rng = random.new(each(1, 2))
  var model = Model { readings: first_readings(), harshness: [12, -7, 5, -10] }
  var controls = Control.all.flat_map(control => [control, control])
  rng.shuffle(edit controls)
  tab = open_tab("/")
  tab.set_reduced_motion(true)
  for control in controls {
    use(tab, edit model, edit rng, control)
    expect_to_show(tab, model)
  }

  while not model.earlier.is_empty() {
    use(tab, edit model, edit rng, :undo)
    expect_to_show(tab, model)
  }
}
