import test_tabs { css, open_tab }

with test_tabs

test "leveling mends a harsh reviewer's scores when the piles are even" {
  set_time_limit(120s)
  tab = open_tab("/")
  expect tab.texts(css("#leveling .tally")) == ["4 of the best 6"]
  tab.click(css("#leveling button", text: "Level the averages"))
  expect tab.texts(css("#leveling .tally")) == ["6 of the best 6"]
  expect tab.texts(css("#leveling .pile-average"))[..2]
    == ["Stone averages 42 +9 for each file", "Marsh averages 54 −3 for each file"]
}

test "leveling throws out five of a fair reviewer's six stars" {
  set_time_limit(120s)
  tab = open_tab("/")
  tab.type("Stone’s pile", "6")
  tab.type(css("#leveling .by-stone input"), "0")
  expect tab.count(css("#leveling .lane.by-stone .deserving")) == 6
  expect tab.texts(css("#leveling .tally")) == ["6 of the best 6"]
  tab.click(css("#leveling button", text: "Level the averages"))
  expect tab.texts(css("#leveling .shortlist li")) == [
    "Nia Marsh 68.2", "Gita Brook 66", "Dev Vale 65.8", "Milo Brook 64", "Bao Marsh 63.2",
    "Femi Stone 59",
  ]
  expect tab.name_of(css("#leveling .plotted", text: "Uma")) == "Uma: merit 73, score 57"
}

test "the score of someone who was passed over can be read without a mouse" {
  set_time_limit(120s)
  tab = open_tab("/")
  tab.press_in(css("#leveling .by-stone input"), "tab")
  tab.press("enter")
  expect tab.texts(css("#leveling tbody tr"))[5..9] == [
    "6th Nia Marsh 61 61",
    "7th Uma Stone 73 61",
    "8th Gita Brook 60 60",
    "9th Ines Stone 69 57",
  ]
}
