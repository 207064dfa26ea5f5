import test_tabs { BrowserTab, css, open_tab }

with test_tabs

fn set_harshness(tab: BrowserTab, reviewer: Str, harshness: Int) {
  tab.type(css("#harshness .by-{reviewer} input"), "{-harshness}")
}

fn invited(tab: BrowserTab) -> Text { tab.texts(css("#harshness .shortlist .tag")).join(" ") }

test "Stone's harshness costs Ines her interview, and then Uma" {
  set_time_limit(120s)
  tab = open_tab("/")
  expect invited(tab) == "Femi Uma Kofi Ines Priya Sami"
  expect tab.texts(css("#harshness .tally")) == ["6 of the best 6"]
  set_harshness(tab, "stone", 6)
  expect tab.texts(css("#harshness .tie")) == ["Ines tied for sixth, and lost to the alphabet."]
  set_harshness(tab, "stone", 7)
  expect tab.texts(css("#harshness .shortlist li")) == [
    "Femi Marsh 75", "Kofi Brook 71", "Priya Vale 67", "Uma Stone 66", "Sami Brook 65",
    "Dev Vale 63",
  ]
  expect tab.texts(css("#harshness .remarks")) == ["Passed over: Ines."]
  set_harshness(tab, "stone", 13)
  expect tab.texts(css("#harshness .by-stone .words")) == ["Stone harsh by 13"]
  expect tab.texts(css("#harshness .tally")) == ["4 of the best 6"]
  expect tab.texts(css("#harshness .remarks")) == ["Passed over: Uma and Ines."]
  expect tab.texts(css("#harshness .shortlist .deserving")) == ["Femi", "Kofi", "Priya", "Sami"]
  expect tab.texts(css("#harshness .lane.by-stone .deserving")) == ["Ines", "Uma"]
}

test "everyone who loses a tie is named, and only a full six is marked perfect" {
  set_time_limit(120s)
  tab = open_tab("/")
  expect tab.count(css("#harshness .perfect")) == 1
  expect tab.texts(css("#harshness .remarks")) == ["Everyone here deserves it."]

  // Ines's 69 and Nia's 61 both become Dev's 63.
  set_harshness(tab, "stone", 6)
  set_harshness(tab, "marsh", -2)
  expect tab.texts(css("#harshness .tie"))
    == ["Ines and Nia tied for sixth, and lost to the alphabet."]
  expect tab.count(css("#harshness .perfect")) == 0
}

test "generosity does harm too, and equal harshness does none" {
  set_time_limit(120s)
  tab = open_tab("/")
  set_harshness(tab, "vale", -15)
  expect invited(tab) == "Priya Dev Femi Uma Kofi Xavi"
  for reviewer in ["stone", "marsh", "brook", "vale"] { set_harshness(tab, reviewer, 15) }
  expect invited(tab) == "Femi Uma Kofi Ines Priya Sami"
}

fn middle_of(tab: BrowserTab, selector: Str, text: Str) -> F64 {
  box = tab.bounding_box(css("#harshness {selector}", text: text))
  box.x + box.width / 2.0
}

test "a stem runs from merit to score, and the line parts those invited from the rest" {
  set_time_limit(120s)
  tab = open_tab("/")
  tab.set_reduced_motion(true)
  set_harshness(tab, "stone", 10)
  (forty, fifty) = (middle_of(tab, ".axis span", "40"), middle_of(tab, ".axis span", "50"))
  expect (middle_of(tab, ".plotted", "Ada") - forty).abs() < 1.0
  stem = tab.bounding_boxes(css("#harshness .by-stone path"))[2]
  expect (stem.x - forty).abs() < 2.0 and (stem.x + stem.width - fifty).abs() < 2.0
  line = tab.bounding_box(css("#harshness .by-vale .invited")).x
  expect middle_of(tab, ".plotted", "Nia") < line < middle_of(tab, ".plotted", "Dev")
}
