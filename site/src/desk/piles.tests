import test_tabs { BrowserTab, css, open_tab, role, wait }
import ./steps { card, pile, shown }

with test_tabs

fn pick_up_ada(tab: BrowserTab) {
  tab.hover(card("stone", "Ada"))
  tab.pointer_down()
  tab.point_at(css(".pile.by-brook"), 40.0, 100.0)
  expect shown(tab, ".held") == "Ada’s file" and shown(tab, ".target .reviewer") == "Brook"
}

test "a drag shares a file, and the same drag again is refused" {
  set_time_limit(120s)
  tab = open_tab("/")
  tab.drag(card("stone", "Ada"), css(".pile.by-marsh .face"))
  tab.drag(card("stone", "Ada"), css(".pile.by-marsh"))
  expect shown(tab, ".refused") == "Marsh already has Ada’s file, and nobody reads one twice."
  expect pile(tab, "marsh") == "Ada 57, Bao 63, Esme 39, Jun 42, Nia 68, Rosa 53, Vera 58"
  tab.click("Drag to move")
  tab.drag(card("stone", "Ada"), css(".pile.by-marsh"))
  expect shown(tab, ".workload") == "25 readings"
  tab.click("Undo")
  expect shown(tab, ".workload") == "24 readings" and tab.is_disabled("Undo")
}

test "while a file is held, every pile that has it says so" {
  set_time_limit(120s)
  tab = open_tab("/")
  tab.drag(card("stone", "Ada"), css(".pile.by-marsh"))
  pick_up_ada(tab)
  expect shown(tab, ".correction") == "has this file, has this file, uncorrected, uncorrected"
  expect shown(tab, ".open .reviewer") == "Brook, Vale"
  tab.pointer_up()
}

test "the harsh reviewers frown, and the generous ones smile" {
  set_time_limit(120s)
  tab = open_tab("/")

  // A mouth is "M x y q dx dy …", and it frowns if it bends upward.
  frowns = Reviewer.all.map(reviewer => {
    mouth = tab.attribute(css(".pile.by-{reviewer.name} .face path:last-child"), "d")
      else panic("no mouth")
    mouth.words().list()[5].starts_with("-")
  })

  expect frowns == [true, false, true, false]
}

test "a drag can move a file instead" {
  set_time_limit(120s)
  tab = open_tab("/")
  tab.click("Drag to move")
  tab.drag(card("stone", "Ines"), css(".pile.by-vale"))
  expect pile(tab, "stone") == "Ada 38, Femi 63, Kofi 59, Milo 46, Uma 61"
  expect tab.texts(card("vale", "Ines")) == ["Ines 79"]
}

test "a drag that's called off changes nothing" {
  set_time_limit(120s)
  tab = open_tab("/")
  pick_up_ada(tab)
  tab.press("escape")
  tab.pointer_up()
  pick_up_ada(tab)
  tab.point_at(css(".no-shortlist"), 40.0, 40.0)
  tab.pointer_up()
  pick_up_ada(tab)
  tab.point_at(card("stone", "Ada"), 20.0, 10.0)
  tab.pointer_up()
  expect shown(tab, ".held") == "" and shown(tab, ".refused") == "" and tab.is_disabled("Undo")
  expect tab.count(role(:menu)) == 0
  tab.click(card("stone", "Ada"))
  expect tab.count(role(:menu)) == 1
}

test "sliding down a card's menu doesn't drag the card" {
  set_time_limit(120s)
  tab = open_tab("/")
  tab.click(card("stone", "Ada"))
  tab.hover("Share with Marsh")
  tab.pointer_down()
  tab.point_at("Share with Vale", 30.0, 10.0)
  expect shown(tab, ".held") == ""
  tab.pointer_up()
}

test "on a phone, a finger rests on a file to drag it" {
  set_time_limit(120s)
  is_interrupted = each(false, true)
  tab = open_tab("/")
  tab.resize(390, 800)
  tab.finger_down(card("stone", "Ada"), 20.0, 10.0)
  wait(1s)
  tab.finger_move(css(".pile.by-vale"), 30.0, 90.0)
  if is_interrupted { tab.cancel_touch() } else { tab.finger_up() }
  expect shown(tab, ".held") == ""
  expect tab.count(card("vale", "Ada")) == if is_interrupted { 0 } else { 1 }
}

test "a pile goes dark when it's scrolled out from under a held file" {
  set_time_limit(120s)
  tab = open_tab("/")
  pick_up_ada(tab)
  tab.scroll_by(css(".pile.by-brook"), 0.0, 300.0)
  wait(100ms)
  lit = shown(tab, ".target .reviewer")
  tab.pointer_up()
  expect shown(tab, ".workload") == "24 readings"
  expect lit == ""
}
