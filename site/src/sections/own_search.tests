// The tests of what the page makes of a sheet are in own/findings.tests.
import test_tabs { css, open_blank_tab, open_tab }
import ../desk/steps { choose, make_thin_chain, put_plan_on_desk, set_taste, use_method }
import ../own/steps as own_steps { enter, marked, open_with, own_texts, thin_sheet }
import ../rules/own/examples { round_robin }

with test_tabs

// The box and its words

test "the section comes just before the advice, with an empty box, a hint and six interviews" {
  tab = open_tab("/")
  expect tab.texts(css("h2")).reversed()[..2] == ["Before you deal the files", "Your own search"]
  expect tab.value("Your scores") == "" and tab.value("Interviews") == "6"
  expect tab.attribute("Your scores", "placeholder") == hint
  expect own_texts(tab, ".findings").join("") == ""
  tab.type("Your scores", hint)
  expect own_texts(tab, ".ranking tbody tr").size == 3
  tab.type("Your scores", "")
  expect own_texts(tab, ".findings").join("") == ""
}

test "the words under the box say how to stack copies, and what to leave out" {
  expect open_tab("/").has_text(
    css("#own-form"),
    each(
      "copies may be stacked",
      "namesakes need different names",
      "Leave out averages, totals and ID columns",
      "blank, not 0, for an unread file",
    ),
  )
}

// Copying the desk's scores

test "the desk's scores replace what's in the box, as the words by the button say" {
  tab = open_with(thin_sheet, 3)
  expect own_texts(tab, "button + #own-copy")
    == ["This replaces what’s in the box, without asking."]
  expect tab.attribute("Copy the desk’s scores", "aria-describedby") == "own-copy"
  tab.click("Copy the desk’s scores")
  expect tab.value("Your scores").lines()[0] == "Applicant,Stone,Marsh,Brook,Vale"
  expect tab.value("Your scores").lines().size == 25
}

test "the desk's scores are copied only when asked for, and the box never changes the desk" {
  set_time_limit(120s)
  tab = open_tab("/")
  tab.click("Copy the desk’s scores")
  expect own_texts(tab, ".groups li") == ["Stone", "Marsh", "Brook", "Vale"]
  expect own_texts(tab, ".proposed li").size == 3
  (copied, findings) = (tab.value("Your scores"), own_texts(tab, ".findings"))
  make_thin_chain(tab)
  expect tab.value("Your scores") == copied and own_texts(tab, ".findings") == findings

  others = tab.texts(css("main > :not(#own)"))
  tab.click("Copy the desk’s scores")
  expect own_texts(tab, ".reviewers tbody tr")
    == ["Stone 6 1 +12.00", "Marsh 7 2 −7.00", "Brook 7 2 +5.00", "Vale 7 1 −10.00"]
  expect own_texts(tab, ".ranking tbody tr")[..7] == [
    "1 Femi Interview 75.00 5 63.00",
    "2 Uma Interview 73.00 7 61.00",
    "3 Kofi Interview 71.00 9 59.00",
    "4 Ines Interview 69.00 11 57.00",
    "5 Priya Interview 67.00 1 77.00",
    "6 Sami Interview 65.00 8 60.00",
    "7 Dev 63.00 2 73.00",
  ]
  expect own_texts(tab, ".thin b") == ["Ada, Bao and Cleo"]
  expect tab.count(css("#desk .deserving")) > 0
    and tab.count(css("#own :is(.deserving, .try)")) == 0

  enter(tab, thin_sheet)
  tab.type("Interviews", "2")
  expect tab.texts(css("main > :not(#own)")) == others
}

test "a copy of fixed pairs has no chain, and a copy of rotating pairs has a firm one" {
  set_time_limit(120s)
  tab = open_with("", 1)
  put_plan_on_desk(tab, "Fixed pairs")
  tab.click("Copy the desk’s scores")
  expect own_texts(tab, "h3") == ["No chain", "The reviewers"]
  expect own_texts(tab, ".groups li") == ["Stone and Marsh", "Brook and Vale"]
  expect own_texts(tab, ".proposed li") == ["Brook reads Ada’s file."]
  expect own_texts(tab, ".reviewers tbody tr")
    == ["Stone 12 12", "Marsh 12 12", "Brook 12 12", "Vale 12 12"]

  put_plan_on_desk(tab, "Rotating pairs")
  tab.click("Copy the desk’s scores")
  expect own_texts(tab, "h3") == ["The reviewers", "The ranking"]
  expect own_texts(tab, ".reviewers td:last-child") == ["+12.00", "−7.00", "+5.00", "−10.00"]
  expect own_texts(tab, ".ranking tbody tr")[5] == "6 Sami 65.00 10 56.50"
}

test "the copy has just what the cards show, whatever the desk's method and sliders" {
  set_time_limit(120s)
  tab = open_tab("/")
  choose(tab, "stone", "Ada", "Share with Vale")
  set_taste(tab, 10)
  tab.type(css("#desk .by-marsh input"), "15")
  use_method(tab, "Level the averages")
  tab.click("Copy the desk’s scores")
  text = tab.value("Your scores")
  rows = text.lines().map(line => line.split(',').list())
  for column, reviewer in Reviewer.all {
    copied = rows[1..].filter(row => row[column + 1] != "").map(row => "{row[0]} {row[column + 1]}")
    expect rows[0][column + 1] == reviewer.label
    expect copied == tab.texts(css(".pile.by-{reviewer.name} .file")).sorted()
  }
}

// Keeping the sheet to itself

test "the sheet isn't stored, put in the address or offered to the browser's services" {
  set_time_limit(120s)
  tab = open_tab("/")
  loaded = tab.received_text()
  enter(tab, thin_sheet)
  tab.type("Interviews", "3")
  expect tab.received_text() == loaded and tab.address() == "/" and tab.copied() is none
  expect tab.stored_keys(:local) == [] and tab.stored_keys(:session) == []
  expect tab.attribute("Your scores", "spellcheck") == "false"
  expect tab.attribute("Your scores", "autocomplete") == "off"
  expect tab.count(css("#own [translate=no] .ranking")) == 1
  tab.reload()
  expect tab.value("Your scores") == "" and tab.value("Interviews") == "6"
}

test "results follow the box and the interviews, and not the desk or what was typed before" {
  set_time_limit(120s)
  expected = own_texts(open_with(thin_sheet, 3), ".findings")
  tab = open_with("Name,Birch,Ash,Oak\nHal,1,2\nBen,,3,9\nAnn,4", 30)
  set_taste(tab, 10)
  tab.type(css("#desk .by-marsh input"), "15")

  // This goes straight from one ranking to the next, with no empty box in between.
  tab.press_in("Your scores", "ctrl+a")
  tab.paste("Your scores", thin_sheet)
  tab.type("Interviews", "3")
  expect own_texts(tab, ".findings") == expected
}

// Keyboards and screens

test "the section works by keyboard" {
  set_time_limit(120s)
  tab = open_tab("/")
  tab.type("Your scores", "Name,Ash,Birch\nAnn,3,4\nBen,")
  expect own_texts(tab, ".unread") == ["Ben"]
  tab.press("9")
  expect marked(tab, "Interview") == "Ben, Ann"
  tab.press("tab")
  expect tab.is_focused("Interviews")
  tab.press("home")
  expect tab.value("Interviews") == "1" and marked(tab, "Interview") == "Ben"
  tab.press("end")
  expect tab.value("Interviews") == "30"
  tab.press("tab")
  tab.press("enter")
  expect own_texts(tab, ".groups li").size == 4
}

test "with long names and wide figures, every kind of result fits the screen" {
  set_time_limit(5m)
  tab = open_blank_tab()
  tab.add_touch_screen()
  tab.visit("/")
  long = "Wolfeschlegelsteinhausen".repeat(4)
  sheets: List<(Text, Text)> = [
    (",{long},B,C\n{long},0,100\nAl,,0,100\nBo,100\nCy,100\nDi,,,0\n{long}2", ".tied"),
    (",{long},B\n{long},0\nAl,,100", ".proposed"),
    (",{long},B\n{long},{long}", ".mistake:not(:empty)"),
    (",{long},B\n{long},0\n{long},,100", ".spread"),
    (round_robin(120), ".ranking"),
  ]
  for (text, result) in sheets {
    enter(tab, text)
    tab.type("Interviews", "1")
    expect tab.count(css("#own {result}")) > 0
    for width in [320, 832] {
      tab.resize(width, 800)
      expect not tab.overflows_horizontally(css("html, #own :is(figure, .scores)"))
    }
  }
}
