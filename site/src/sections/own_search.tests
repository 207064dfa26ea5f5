import test_tabs { BrowserTab, css, open_blank_tab, open_tab }
import ../desk/steps { choose, make_thin_chain, set_taste, use_method }
import ../rules/own/examples { round_robin, stacked }
import ../rules/own/parsing { parse_sheet }

with test_tabs

const thin_sheet = """
  Applicant,Ash,Birch,Cedar,Elm,Fir
  Ann,3,4
  Ben,3.5
  Cy,,4.5,4
  Di,,4
  Ed,,,3,4.5
  Flo,,,,5,4
  Gus,,,,,3
  Hal
  """

fn enter(tab: BrowserTab, text: Str) {
  tab.type("Your scores", "")
  tab.paste("Your scores", text)
}

fn open_with(text: Str, interviews: Int) -> BrowserTab {
  tab = open_tab("/")
  enter(tab, text)
  tab.type("Interviews", "{interviews}")
  tab
}

fn own_texts(tab: BrowserTab, selector: Str) -> List<Text> { tab.texts(css("#own {selector}")) }

fn marked(tab: BrowserTab, mark: Str) -> Text {
  own_texts(tab, ".ranking td:nth-child(2)")
    .filter_map(cell => cell.strip_suffix(" {mark}").map(name => Text(name)))
    .join(", ")
}

test "the section comes just before the advice, with an empty box, a hint and six interviews" {
  tab = open_tab("/")
  expect tab.texts(css("h2")).reversed()[..2] == ["Before you deal the files", "Your own search"]
  expect tab.value("Your scores") == "" and tab.value("Interviews") == "6"
  expect tab.attribute("Your scores", "placeholder") == hint
  expect own_texts(tab, ".findings").join("") == ""
  tab.type("Your scores", hint)
  expect own_texts(tab, ".ranking tbody tr").size == 3
  tab.type("Your scores", "")
  expect own_texts(tab, ".findings").join("") == ""
}

test "the words say that copies may be stacked, and that the desk's scores replace the box" {
  tab = open_with(thin_sheet, 3)
  expect tab.has_text(
    css("#own-form"),
    each("copies may be stacked", "namesakes need different names"),
  )
  expect own_texts(tab, "button + #own-copy")
    == ["This replaces what’s in the box, without asking."]
  expect tab.attribute("Copy the desk’s scores", "aria-describedby") == "own-copy"
  tab.click("Copy the desk’s scores")
  expect tab.value("Your scores").lines()[0] == "Applicant,Stone,Marsh,Brook,Vale"
  expect tab.value("Your scores").lines().size == 25
}

test "a thin chain is corrected, ranked and warned of, and a tie at the line isn't broken" {
  tab = open_with(thin_sheet, 3)
  expect own_texts(tab, ".reviewers tr") == [
    "Reviewer Files read Shared Correction",
    "Ash 2 1 +0.90",
    "Birch 3 2 −0.10",
    "Cedar 2 2 +0.40",
    "Elm 2 2 −1.10",
    "Fir 2 1 −0.10",
  ]
  expect own_texts(tab, ".ranking tr") == [
    "Place Name Corrected score Raw place Raw average",
    "1 Ben Interview 4.40 5 3.50",
    "1 Cy Interview 4.40 2 4.25",
    "3 Ann Tied at the line 3.90 5 3.50",
    "3 Di Tied at the line 3.90 3 4.00",
    "3 Flo Tied at the line 3.90 1 4.50",
    "6 Ed 3.40 4 3.75",
    "7 Gus 2.90 7 3.00",
  ]
  expect tab.is_visible("Not read yet") and own_texts(tab, ".unread") == ["Hal"]
  expect own_texts(tab, ".thin")
    == ["A comparison between reviewers rests on each of these files alone: Ann, Cy, Ed and Flo."]
  tab.type("Interviews", "2")
  expect marked(tab, "Interview") == "Ben, Cy" and marked(tab, "Tied at the line") == ""
  tab.type("Interviews", "5")
  expect marked(tab, "Interview") == "Ben, Cy, Ann, Di, Flo"
    and marked(tab, "Tied at the line") == ""
}

test "with no chain there are groups and a proposal, and making it brings the ranking back" {
  set_time_limit(120s)
  broken = thin_sheet.replace("Cy,,4.5,4", "Cy,,4.5")
  tab = open_with(broken, 3)
  expect own_texts(tab, ".groups li") == ["Ash and Birch", "Cedar, Elm and Fir"]
  expect own_texts(tab, ".proposed li") == ["Cedar reads Ann’s file."]
  expect own_texts(tab, ".reviewers tr")
    == ["Reviewer Files read Shared", "Ash 2 1", "Birch 3 1", "Cedar 1 1", "Elm 2 2", "Fir 2 1"]
  expect own_texts(tab, ":is(.ranking, .mark, .thin)") == []
    and own_texts(tab, ".unread") == ["Hal"]
  enter(tab, broken.replace("Ann,3,4", "Ann,3,4,{each(0, 100)}"))
  expect own_texts(tab, ".ranking tbody tr").size == 7 and own_texts(tab, ".groups li") == []
}

test "files that disagree are fitted, and a reviewer with no scores holds nothing up" {
  tab = open_with(
    "Name,Ash,Birch,Cedar,Elm\nAnn,70,80\nBen,,60,65\nCy,50,,61\nDi,72,75,88\nEd,,,76",
    2,
  )
  expect own_texts(tab, ".reviewers tbody tr")
    == ["Ash 3 3 +6.73", "Birch 3 3 +0.33", "Cedar 4 3 −7.07", "Elm 0 0 None"]
  expect own_texts(tab, ".ranking tbody tr") == [
    "1 Ann Interview 78.53 3 75.00",
    "2 Di Interview 78.33 1 78.33",
    "3 Ed 68.93 2 76.00",
    "4 Ben 59.13 4 62.50",
    "5 Cy 55.33 5 55.50",
  ]
  expect own_texts(tab, ":is(.thin, .unread)") == []
  tab.type("Interviews", "6")
  expect marked(tab, "Interview") == "Ann, Di, Ed, Ben, Cy"
}

test "a sheet with tabs can have commas in its names, and a score of zero counts" {
  tab = open_with("\tAsh\tBirch\nLee, Jo\t60\t70\nKim\t62\nRoy\t\t72\nSam\t0", 1)
  expect own_texts(tab, ".reviewers tbody tr") == ["Ash 3 1 +5.00", "Birch 2 1 −5.00"]
  expect own_texts(tab, ".ranking tbody tr") == [
    "1 Kim Tied at the line 67.00 3 62.00",
    "1 Roy Tied at the line 67.00 1 72.00",
    "3 Lee, Jo 65.00 2 65.00",
    "4 Sam 5.00 4 0.00",
  ]
  expect own_texts(tab, ".thin")
    == ["A comparison between reviewers rests on this file alone: “Lee, Jo”."]
}

test "an applicant on two lines has one file, and is listed after the other results" {
  tab = open_with("Name,Ash,Birch\nAnn,3\n\n ann ,,4", 6)
  expect own_texts(tab, ".reviewers tbody tr") == ["Ash 1 1 +0.50", "Birch 1 1 −0.50"]
  expect own_texts(tab, ".ranking tbody tr") == ["1 Ann Interview 3.50 1 3.50"]
  expect own_texts(tab, ".thin b") == ["Ann"]
    and own_texts(tab, "[translate=no] .spread") == ["Ann"]
  expect own_texts(tab, "h3")
    == ["A thin chain", "The reviewers", "The ranking", "On more than one line"]
}

const three_copies = """
  Name,Ash,Birch,Cedar
  Ann,70
  Ben
  Cy,50
  Di,72
  Name,Ash,Birch,Cedar
  Ann,,80
  Ben,,60
  Di,,75
  Name,Ash,Birch,Cedar
  BEN,,,65
  Cy,,,61
  Di,,,88
  Ed,,,76
  Ann
  """

test "three reviewers' copies are read as one sheet" {
  tab = open_with(three_copies, 2)
  expect own_texts(tab, ".reviewers tbody tr")
    == ["Ash 3 3 +6.73", "Birch 3 3 +0.33", "Cedar 4 3 −7.07"]
  expect own_texts(tab, ".ranking tbody tr") == [
    "1 Ann Interview 78.53 3 75.00",
    "2 Di Interview 78.33 1 78.33",
    "3 Ed 68.93 2 76.00",
    "4 Ben 59.13 4 62.50",
    "5 Cy 55.33 5 55.50",
  ]
  expect own_texts(tab, ".spread") == ["Ann, Ben, Cy and Di"]
  expect own_texts(tab, "h3") == ["The reviewers", "The ranking", "On more than one line"]
}

test "lines with no scores put nobody on more than one line, and a line at the end can make a chain" {
  text = "Name,Ash,Birch\nAnn,4\nBen,2\nHal\nAnn\nCy,,5\nhal,,"
  tab = open_with(text, 1)
  expect own_texts(tab, "h3") == ["No chain", "The reviewers", "Not read yet"]
  expect own_texts(tab, ".proposed li") == ["Birch reads Ann’s file."]
  expect own_texts(tab, ".unread") == ["Hal"]
  enter(tab, "{text}\nAnn,,4.5")
  expect own_texts(tab, ".reviewers tbody tr") == ["Ash 2 1 +0.25", "Birch 2 1 −0.25"]
  expect own_texts(tab, ".ranking tbody tr")
    == ["1 Cy Interview 4.75 1 5.00", "2 Ann 4.25 2 4.25", "3 Ben 2.25 3 2.00"]
  expect own_texts(tab, ".spread") == ["Ann"]
}

test "those on more than one line are listed by the alphabet, even with no chain" {
  tab = open_with("Name,Ash,Birch,Cedar\nZoe,1\nA10,1\na2,1\nHal\nCy,,,1\nZoe,,2\nA10,,2\nA2,,2", 1)
  expect own_texts(tab, "h3")
    == ["No chain", "The reviewers", "Not read yet", "On more than one line"]
  expect own_texts(tab, ".spread") == ["a2, A10 and Zoe"]
}

test "copies with tabs and a blank heading can be stacked" {
  tab = open_with("\tAsh\tBirch\nLee, Jo\t60\nKim\t62\n\tAsh\tBirch\t\nLee, Jo\t\t70\nRoy\t\t72", 1)
  expect own_texts(tab, ".reviewers tbody tr") == ["Ash 2 1 +5.00", "Birch 2 1 −5.00"]
  expect own_texts(tab, ".ranking tbody tr") == [
    "1 Kim Tied at the line 67.00 3 62.00",
    "1 Roy Tied at the line 67.00 1 72.00",
    "3 Lee, Jo 65.00 2 65.00",
  ]
  expect own_texts(tab, ".spread") == ["“Lee, Jo”"]
}

test "a mistake takes the place of all results, and leaves the text" {
  set_time_limit(120s)
  tab = open_tab("/")
  bad = "is a bad score. Scores run from 0 to 100, with at most two decimals."
  mistakes: List<(Text, Text)> = [
    ("Name,Ash,ash", "Line 1: The reviewer “ash” is named twice."),
    ("Name,Ash,,Birch", "Line 1: A reviewer’s name is missing."),
    ("Name,Ash", "Line 1: There must be at least 2 reviewers after the heading."),
    (",a,b,c,d,e,f,g,h,i,j,k,l,m", "Line 1: There can be at most 12 reviewers."),
    ("Name,Ash,Birch\nAnn,3,n/a", "Line 2: “n/a”, from Birch for Ann, {bad}"),
    ("Name,Ash,Birch\nAnn,100.5", "Line 2: “100.5”, from Ash for Ann, {bad}"),
    ("Name,Ash,Birch\nAnn,3.125", "Line 2: “3.125”, from Ash for Ann, {bad}"),
    ("Name,Ash,Birch\nAnn,3,4,5", "Line 2: “5”, for Ann, is a score under no reviewer."),
    ("Name,Ash,Birch\n,3,4", "Line 2: The applicant’s name is missing."),
    (
      "Name,Ash,Birch\nAnn,,3\n\n ann ,2,4.5",
      "Line 4: Birch gives Ann 4.50 here, but 3.00 on an earlier line. Keep one score, or use different names if these are two people.",
    ),
    ("Name,Ash,Birch\nAnn,3\nName,Ash,Birch\nAnn,,n/a", "Line 4: “n/a”, from Birch for Ann, {bad}"),
    ("Name,Ash,Birch\nAnn,3\nName,Birch,Ash", "Line 3: “Birch”, from Ash for Name, {bad}"),
    ("Name,Ash,Birch\nAnn,3\nAnn,,,5", "Line 3: “5”, for Ann, is a score under no reviewer."),
  ]
  for (text, message) in mistakes {
    enter(tab, thin_sheet)
    enter(tab, text)
    expect own_texts(tab, ".findings") == [message] and tab.value("Your scores") == text
  }
}

test "a spreadsheet's column of averages is refused, and makes no chain" {
  name = each("Average", "MEAN SCORE")
  tab = open_with("Name,Ash,Birch,{name}\nAnn,80,,80\nBen,70,,70\nCy,,60,60\nDi,,40,40", 1)
  expect own_texts(tab, ".findings") == [
    "Line 1: “{name}” looks like a column of averages or totals. Leave it out, or use a fuller name if this is a reviewer.",
  ]
}

test "a spreadsheet's line of averages is refused, and makes no chain" {
  apart = "Name,Ash,Birch\nAnn,80\nBen,70\nCy,,60\nDi,,40"
  tab = open_with(apart, 1)
  expect own_texts(tab, "h3") == ["No chain", "The reviewers"]
  enter(tab, "{apart}\nAverage,75,50")
  expect own_texts(tab, ".findings") == [
    "Line 6: “Average” looks like a line of averages or totals. Leave it out, or use a fuller name if this is an applicant.",
  ]
}

test "a heading may be Total, and a name may begin with Mean" {
  tab = open_with("Total,Ash,Meany\nMean Sophea,4,5\nBen,3", 1)
  expect own_texts(tab, ".ranking tbody tr")
    == ["1 Mean Sophea Interview 4.50 1 4.50", "2 Ben 3.50 2 3.00"]
}

test "the words say to leave out averages, and to leave an unread file's cell blank" {
  expect open_tab("/").has_text(
    css("#own-form"),
    each("Leave out averages, totals and ID columns", "blank, not 0, for an unread file"),
  )
}

test "a copy with the other separator is refused, and with the same one it's counted" {
  set_time_limit(120s)
  (top, lower) = ("Name,Ash,Birch\nAnn,3,3\nBen,4\nCy,5", "Name,Ash,Birch\nBen,,5\nCy,,1")
  tab = open_with("{top}\n{lower.replace(",", "\t")}", 1)
  expect own_texts(tab, ".findings") == [
    "Line 5: This line’s separator isn’t the first line’s. It has tabs, so change them to commas.",
  ]
  enter(tab, "{top.replace(",", "\t")}\n{lower}")
  expect own_texts(tab, ".findings") == [
    "Line 6: This line’s separator isn’t the first line’s. It has commas, so change them to tabs, or put a tab after it if it’s all one name.",
  ]
  for separator in [",", "\t"] {
    enter(tab, "{top}\n{lower}".replace(",", separator))
    expect own_texts(tab, ".reviewers td:last-child") == ["−0.50", "+0.50"]
    expect own_texts(tab, ".ranking tbody tr")
      == ["1 Ben Interview 4.50 1 4.50", "2 Ann 3.00 2 3.00", "2 Cy 3.00 2 3.00"]
  }
}

test "under tabs, a name may have a comma and a digit, or a comma and no scores" {
  tab = open_with("Name\tAsh\tBirch\nRoy, Al 2\t3\t4\nLee, Jo", 1)
  expect own_texts(tab, ".ranking tbody tr") == ["1 Roy, Al 2 Interview 3.50 1 3.50"]
  expect own_texts(tab, ".unread") == ["“Lee, Jo”"]
}

test "one person takes one interview, whatever the spaces in their name" {
  set_time_limit(120s)
  again = each("Jo  Lee", "Jo\u{a0}Lee", "Jo Lee\u{200b}")
  tab = open_with("Name,Ash,Birch\nAnn,4,4\nJo Lee,5\n{again},,5", 2)
  expect own_texts(tab, ".ranking tbody tr")
    == ["1 Jo Lee Interview 5.00 1 5.00", "2 Ann Interview 4.00 2 4.00"]
  expect own_texts(tab, ".spread") == ["Jo Lee"] and own_texts(tab, ".thin") == []
}

test "a curly apostrophe and a straight one make one person" {
  tab = open_with("Name,Ash,Birch\nO’Neil,3\no'neil,,4\nONeil,2", 1)
  expect own_texts(tab, ".ranking tbody tr")
    == ["1 O’Neil Interview 3.50 1 3.50", "2 ONeil 2.50 2 2.00"]
  expect own_texts(tab, ".spread") == ["O’Neil"]
  enter(tab, "Name,Ash,Birch\nO’Neil,3\no'neil,4\nONeil,2")
  expect own_texts(tab, ".findings") == [
    "Line 3: Ash gives O’Neil 4.00 here, but 3.00 on an earlier line. Keep one score, or use different names if these are two people.",
  ]
  enter(tab, "Name,O'Neil,O’Neil\nAnn,3,4")
  expect own_texts(tab, ".findings") == ["Line 1: The reviewer “O’Neil” is named twice."]
}

test "a score can't be a reviewer's name, but an applicant may be a number" {
  set_time_limit(120s)
  advice = "looks like a score, so the first line may be missing. Begin with a heading and the reviewers’ names. A numbered reviewer can be written as R1."
  tab = open_with("Ann,5,4\nBen,3,2\nCy,1,1", 1)
  expect own_texts(tab, ".findings") == ["Line 1: “5” {advice}"]
  enter(tab, "Name,1,2\nAnn,50,70\nBen,60\nApplicant,1,2\nCy,,75")
  expect own_texts(tab, ".findings") == ["Line 1: “1” {advice}"]
  enter(tab, "Name,R1,R2\n17,50,70\n18,60\n19,,75")
  expect own_texts(tab, ".ranking tbody tr")
    == ["1 18 Interview 70.00 2 60.00", "2 19 65.00 1 75.00", "3 17 60.00 2 60.00"]
}

test "the largest sheet is listed in full, and one more applicant is refused" {
  set_time_limit(120s)
  tab = open_with(round_robin(300), 6)
  expect own_texts(tab, ".reviewers td:last-child").join(" ")
    == "+5.50 +4.50 +3.50 +2.50 +1.50 +0.50 −0.50 −1.50 −2.50 −3.50 −4.50 −5.50"
  ranking = own_texts(tab, ".ranking tbody tr")
  expect ranking[..2] == ["1 A300 Interview 81.50 7 81.50", "2 A299 Interview 81.25 1 86.25"]
  expect ranking.size == 300 and ranking[299] == "300 A1 6.75 300 1.75"
  expect own_texts(tab, ".thin") == []
  enter(tab, round_robin(301))
  expect own_texts(tab, ".findings") == ["Line 302: There can be at most 300 applicants."]
}

test "twelve copies of the largest sheet are listed in full, and one more applicant is refused" {
  set_time_limit(120s)
  copies = stacked(parse_sheet(round_robin(300)) else panic("blank"))
  tab = open_with(copies, 6)
  expect own_texts(tab, ".reviewers td:last-child").join(" ")
    == "+5.50 +4.50 +3.50 +2.50 +1.50 +0.50 −0.50 −1.50 −2.50 −3.50 −4.50 −5.50"
  ranking = own_texts(tab, ".ranking tbody tr")
  expect ranking[..2] == ["1 A300 Interview 81.50 7 81.50", "2 A299 Interview 81.25 1 86.25"]
  expect ranking.size == 300
  expect own_texts(tab, ".spread")
    == ["{List.filled_by(299, at => "A{at + 1}").join(", ")} and A300"]
  enter(tab, "{copies}\nA301")
  expect own_texts(tab, ".findings") == ["Line 3613: There can be at most 300 applicants."]
}

test "the desk's scores are copied only when asked for, and the box never changes the desk" {
  set_time_limit(120s)
  tab = open_tab("/")
  tab.click("Copy the desk’s scores")
  expect own_texts(tab, ".groups li") == ["Stone", "Marsh", "Brook", "Vale"]
  expect own_texts(tab, ".proposed li").size == 3
  (copied, findings) = (tab.value("Your scores"), own_texts(tab, ".findings"))
  make_thin_chain(tab)
  expect tab.value("Your scores") == copied and own_texts(tab, ".findings") == findings

  others = tab.texts(css("main > :not(#own)"))
  tab.click("Copy the desk’s scores")
  expect own_texts(tab, ".reviewers tbody tr")
    == ["Stone 6 1 +12.00", "Marsh 7 2 −7.00", "Brook 7 2 +5.00", "Vale 7 1 −10.00"]
  expect own_texts(tab, ".ranking tbody tr")[..7] == [
    "1 Femi Interview 75.00 5 63.00",
    "2 Uma Interview 73.00 7 61.00",
    "3 Kofi Interview 71.00 9 59.00",
    "4 Ines Interview 69.00 11 57.00",
    "5 Priya Interview 67.00 1 77.00",
    "6 Sami Interview 65.00 8 60.00",
    "7 Dev 63.00 2 73.00",
  ]
  expect own_texts(tab, ".thin b") == ["Ada, Bao and Cleo"]
  expect tab.count(css("#desk .deserving")) > 0
    and tab.count(css("#own :is(.deserving, .try)")) == 0

  enter(tab, thin_sheet)
  tab.type("Interviews", "2")
  expect tab.texts(css("main > :not(#own)")) == others
}

test "the copy has just what the cards show, whatever the desk's method and sliders" {
  set_time_limit(120s)
  tab = open_tab("/")
  choose(tab, "stone", "Ada", "Share with Vale")
  set_taste(tab, 10)
  tab.type(css("#desk .by-marsh input"), "15")
  use_method(tab, "Level the averages")
  tab.click("Copy the desk’s scores")
  text = tab.value("Your scores")
  rows = text.lines().map(line => line.split(',').list())
  for column, reviewer in Reviewer.all {
    copied = rows[1..].filter(row => row[column + 1] != "").map(row => "{row[0]} {row[column + 1]}")
    expect rows[0][column + 1] == reviewer.label
    expect copied == tab.texts(css(".pile.by-{reviewer.name} .file")).sorted()
  }
}

test "the sheet isn't stored, put in the address or offered to the browser's services" {
  set_time_limit(120s)
  tab = open_tab("/")
  loaded = tab.received_text()
  enter(tab, thin_sheet)
  tab.type("Interviews", "3")
  expect tab.received_text() == loaded and tab.address() == "/" and tab.copied() is none
  expect tab.stored_keys(:local) == [] and tab.stored_keys(:session) == []
  expect tab.attribute("Your scores", "spellcheck") == "false"
  expect tab.attribute("Your scores", "autocomplete") == "off"
  expect tab.count(css("#own [translate=no] .ranking")) == 1
  tab.reload()
  expect tab.value("Your scores") == "" and tab.value("Interviews") == "6"
}

test "results follow the box and the interviews, and not the desk or what was typed before" {
  set_time_limit(120s)
  expected = own_texts(open_with(thin_sheet, 3), ".findings")
  tab = open_with("Name,Birch,Ash,Oak\nHal,1,2\nBen,,3,9\nAnn,4", 30)
  set_taste(tab, 10)
  tab.type(css("#desk .by-marsh input"), "15")

  // This goes straight from one ranking to the next, with no empty box in between.
  tab.press_in("Your scores", "ctrl+a")
  tab.paste("Your scores", thin_sheet)
  tab.type("Interviews", "3")
  expect own_texts(tab, ".findings") == expected
}

test "the section works by keyboard" {
  set_time_limit(120s)
  tab = open_tab("/")
  tab.type("Your scores", "Name,Ash,Birch\nAnn,3,4\nBen,")
  expect own_texts(tab, ".unread") == ["Ben"]
  tab.press("9")
  expect marked(tab, "Interview") == "Ben, Ann"
  tab.press("tab")
  expect tab.is_focused("Interviews")
  tab.press("home")
  expect tab.value("Interviews") == "1" and marked(tab, "Interview") == "Ben"
  tab.press("end")
  expect tab.value("Interviews") == "30"
  tab.press("tab")
  tab.press("enter")
  expect own_texts(tab, ".groups li").size == 4
}

test "with long names and wide figures, every kind of result fits the screen" {
  set_time_limit(5m)
  tab = open_blank_tab()
  tab.add_touch_screen()
  tab.visit("/")
  long = "Wolfeschlegelsteinhausen".repeat(4)
  sheets: List<(Text, Text)> = [
    (",{long},B,C\n{long},0,100\nAl,,0,100\nBo,100\nCy,100\nDi,,,0\n{long}2", ".tied"),
    (",{long},B\n{long},0\nAl,,100", ".proposed"),
    (",{long},B\n{long},{long}", ".mistake:not(:empty)"),
    (",{long},B\n{long},0\n{long},,100", ".spread"),
    (round_robin(120), ".ranking"),
  ]
  for (text, result) in sheets {
    enter(tab, text)
    tab.type("Interviews", "1")
    expect tab.count(css("#own {result}")) > 0
    for width in [320, 832] {
      tab.resize(width, 800)
      expect not tab.overflows_horizontally(css("html, #own :is(figure, .scores)"))
    }
  }
}
