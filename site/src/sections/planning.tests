import test_tabs { BrowserTab, becomes_true, css, open_tab }
import ../desk/steps { choose, pick_result, put_plan_on_desk, shown }

with test_tabs

fn results(tab: BrowserTab, row: Int) -> Text {
  expect becomes_true(2s, () => tab.count(css(".stale")) == 0)
  tab.texts(css(".result")).chunks(3).list()[row].join(" ")
}

test "the table bears out what the essay says of it" {
  set_time_limit(120s)
  tab = open_tab("/")
  expect results(tab, 0) == "4.3 3.1 No chain"
  expect tab.texts(css(".results tbody tr"))[1..5] == [
    "A thin chain Three files join four reviewers 27 4.4 3.2 4.8",
    "Four common files All read one file from each pile 36 4.5 4.3 5.2",
    "Fixed pairs Two readers a file, always the same two 48 5.0 4.8 No chain",
    "Rotating pairs Two readers a file, in every pairing 48 4.9 5.4 5.5",
  ]
  tab.click("Random piles")
  expect results(tab, 0) == "4.2 4.7 No chain"
  tab.type(css("#planning input"), "3")
  tab.type(css("#planning input"), "10")
  expect results(tab, 1) == "4.1 4.4 4.2"
}

test "picking a result draws each candidate's chances, or says why it can't" {
  set_time_limit(120s)
  tab = open_tab("/")
  tab.type(css("#planning input"), "0")
  expect results(tab, 5) == "6.0 6.0 6.0"
  expect tab.texts(css("#planning .amount"))[0] != "100%"
  tab.click("A thin chain, Use shared files: 6.0")
  expect tab.texts(css("#planning .amount")).join("") == "100%".repeat(6) + "0%".repeat(18)
  tab.click("Fixed pairs, Use shared files: No chain")
  expect tab.count(css("#planning .amount")) == 0 and tab.is_visible(css("#planning .empty"))
}

test "a plan can be put on the desk, whose own row follows each change" {
  set_time_limit(120s)
  tab = open_tab("/")
  expect results(tab, 6) == results(tab, 0)
  put_plan_on_desk(tab, "Fixed pairs", method: "Use shared files")
  expect tab.is_focused(css("#desk"))
    and shown(tab, ".no-shortlist li") == "Stone Marsh, Brook Vale"
  expect results(tab, 6) == results(tab, 3)
  choose(tab, "stone", "Ada", "Share with Vale")
  expect not results(tab, 6).ends_with("No chain")
  expect tab.texts(css(".results tbody tr"))[6].starts_with("Your desk As you left it, above 49 ")
  tab.click("Undo")
  tab.click("Undo")
  expect results(tab, 6) == results(tab, 0)
}

test "the bars are as long as their numbers say" {
  set_time_limit(120s)
  tab = open_tab("/")
  tab.set_reduced_motion(true)
  expect results(tab, 0) == "4.3 3.1 No chain"
  tab.click("No sharing, Raw scores: 4.3")
  seats = tab.bounding_boxes(css(".seats, .filled"))
  expect (seats[1].width / seats[0].width - 4.3 / 6.0).abs() < 0.01
  expect tab.texts(css("#planning .lineup li"))[3] == "Ines 70%"
  track = tab.bounding_boxes(css("#planning .track"))[3]
  expect (tab.bounding_boxes(css("#planning .bar"))[3].height / track.height - 0.7).abs() < 0.01
}

test "a plan that fails one committee in 300 isn't shown as fair" {
  set_time_limit(120s)
  tab = open_tab("/")
  tab.type(css("#planning input"), "1")
  rotating_pairs = results(tab, 4)
  pick_result(tab, "Rotating pairs", "Use shared files")
  expect tab.texts(css("#planning .lineup li"))[..8].join(", ")
    == "Femi 100%, Uma 100%, Kofi 100%, Ines 100%, Priya 100%, Sami 99%, Dev 1%, Nia 0%"
  expect rotating_pairs == "5.0 5.7 5.9"
}
