import test_tabs { BrowserTab, open_tab }
import ../rules/own/examples { round_robin, stacked }
import ./steps { enter, marked, open_with, own_texts, thin_sheet }

with test_tabs

// Refusals

// This is the one place where their words are checked.
test explain {
  :unnamed_reviewer                     => "A reviewer’s name is missing."
  :reviewer_twice("ash")                => "The reviewer “ash” is named twice."
  :summary_column("Average")            => "“Average” looks like a column of averages or totals. Leave it out, or use a fuller name if this is a reviewer."
  :score_as_reviewer("5")               => "“5” looks like a score, so the first line may be missing. Begin with a heading and the reviewers’ names. A numbered reviewer can be written as R1."
  :too_few_reviewers                    => "There must be at least 2 reviewers after the heading."
  :too_many_reviewers                   => "There can be at most 12 reviewers."
  :tabs_under_commas                    => "This line’s separator isn’t the first line’s. It has tabs, so change them to commas."
  :commas_under_tabs                    => "This line’s separator isn’t the first line’s. It has commas, so change them to tabs, or put a tab after it if it’s all one name."
  :unnamed_applicant                    => "The applicant’s name is missing."
  :summary_line("Average")              => "“Average” looks like a line of averages or totals. Leave it out, or use a fuller name if this is an applicant."
  :too_many_applicants                  => "There can be at most 300 applicants."
  :bad_score("n/a", "Ann", "Birch")     => "“n/a”, from Birch for Ann, is a bad score. Scores run from 0 to 100, with at most two decimals."
  :stray_score("5", "Ann")              => "“5”, for Ann, is a score under no reviewer."
  :two_scores(300, 450, "Ann", "Birch") => "Birch gives Ann 4.50 here, but 3.00 on an earlier line. Keep one score, or use different names if these are two people."
}

// Enters the text, and expects the refusal to be all that's shown, and the text to stay.
fn expect_refusal(tab: BrowserTab, text: Str, line: Int, problem: Problem) {
  enter(tab, text)
  expect own_texts(tab, ".findings") == ["Line {line}: {explain(problem)}"]
  expect tab.value("Your scores") == text
}

test "a mistake takes the place of all results, and leaves the text" {
  set_time_limit(120s)
  tab = open_tab("/")
  top = "Name,Ash,Birch\n"
  mistakes: List<(Text, Int, Problem)> = [
    ("Name,Ash,ash", 1, :reviewer_twice("ash")),
    ("Name,Ash,,Birch", 1, :unnamed_reviewer),
    ("Name,Ash", 1, :too_few_reviewers),
    (",a,b,c,d,e,f,g,h,i,j,k,l,m", 1, :too_many_reviewers),
    (top + "Ann,3,n/a", 2, :bad_score("n/a", "Ann", "Birch")),
    (top + "Ann,100.5", 2, :bad_score("100.5", "Ann", "Ash")),
    (top + "Ann,3.125", 2, :bad_score("3.125", "Ann", "Ash")),
    (top + "Ann,3,4,5", 2, :stray_score("5", "Ann")),
    (top + ",3,4", 2, :unnamed_applicant),
    (top + "Ann,,3\n\n ann ,2,4.5", 4, :two_scores(300, 450, "Ann", "Birch")),
    (top + "Ann,3\nName,Ash,Birch\nAnn,,n/a", 4, :bad_score("n/a", "Ann", "Birch")),
    (top + "Ann,3\nName,Birch,Ash", 3, :bad_score("Birch", "Name", "Ash")),
    (top + "Ann,3\nAnn,,,5", 3, :stray_score("5", "Ann")),
  ]
  for (text, line, problem) in mistakes {
    enter(tab, thin_sheet)
    expect_refusal(tab, text, line, problem)
  }
}

// Corrections, places and chains

test "README.md's example puts the harsh reviewer's lone file first" {
  tab = open_with("Name,Ash,Birch,Cedar\nAnn,60,70\nBen,,72,78\nCy,58,,74\nDi,66\nEd,,,80", 2)
  expect own_texts(tab, ".reviewers tbody tr")
    == ["Ash 3 2 +8.67", "Birch 2 2 −1.33", "Cedar 3 2 −7.33"]
  expect own_texts(tab, ".ranking tbody tr") == [
    "1 Di Interview 74.67 3 66.00",
    "2 Ed Interview 72.67 1 80.00",
    "3 Ben 70.67 2 75.00",
    "4 Ann 68.67 5 65.00",
    "5 Cy 66.67 3 66.00",
  ]
  expect own_texts(tab, "h3") == ["The reviewers", "The ranking"]
}

test "corrected scores aren't clipped" {
  tab = open_with("Name,Ash,Birch\nAnn,0,100\nBen,100\nCy,,0", 1)
  expect own_texts(tab, ".reviewers td:last-child") == ["+50.00", "−50.00"]
  expect own_texts(tab, ".ranking tbody tr")
    == ["1 Ben Interview 150.00 1 100.00", "2 Ann 50.00 2 50.00", "3 Cy −50.00 3 0.00"]
  expect own_texts(tab, ".thin b") == ["Ann"]
}

test "a lone reviewer needs no chain" {
  tab = open_with("Name,Ash,Birch\nAnn,3\nBen,4", 1)
  expect own_texts(tab, ".reviewers tbody tr") == ["Ash 2 0 +0.00", "Birch 0 0 None"]
  expect own_texts(tab, ".ranking tbody tr") == ["1 Ben Interview 4.00 1 4.00", "2 Ann 3.00 2 3.00"]
  expect own_texts(tab, "h3") == ["The reviewers", "The ranking"]
}

// These are the results, with 2 interviews, of five files that three reviewers disagree on.
const five_corrections: List<Text> = ["Ash 3 3 +6.73", "Birch 3 3 +0.33", "Cedar 4 3 −7.07"]

const five_places: List<Text> = [
  "1 Ann Interview 78.53 3 75.00",
  "2 Di Interview 78.33 1 78.33",
  "3 Ed 68.93 2 76.00",
  "4 Ben 59.13 4 62.50",
  "5 Cy 55.33 5 55.50",
]

test "files that disagree are fitted, and a reviewer with no scores holds nothing up" {
  tab = open_with(
    "Name,Ash,Birch,Cedar,Elm\nAnn,70,80\nBen,,60,65\nCy,50,,61\nDi,72,75,88\nEd,,,76",
    2,
  )
  expect own_texts(tab, ".reviewers tbody tr") == five_corrections + ["Elm 0 0 None"]
  expect own_texts(tab, ".ranking tbody tr") == five_places
  expect own_texts(tab, ":is(.thin, .unread)") == []
  tab.type("Interviews", "6")
  expect marked(tab, "Interview") == "Ann, Di, Ed, Ben, Cy"
}

test "a thin chain is corrected, ranked and warned of, and a tie at the line isn't broken" {
  tab = open_with(thin_sheet, 3)
  expect own_texts(tab, ".reviewers tr") == [
    "Reviewer Files read Shared Correction",
    "Ash 2 1 +0.90",
    "Birch 3 2 −0.10",
    "Cedar 2 2 +0.40",
    "Elm 2 2 −1.10",
    "Fir 2 1 −0.10",
  ]
  expect own_texts(tab, ".ranking tr") == [
    "Place Name Corrected score Raw place Raw average",
    "1 Ben Interview 4.40 5 3.50",
    "1 Cy Interview 4.40 2 4.25",
    "3 Ann Tied at the line 3.90 5 3.50",
    "3 Di Tied at the line 3.90 3 4.00",
    "3 Flo Tied at the line 3.90 1 4.50",
    "6 Ed 3.40 4 3.75",
    "7 Gus 2.90 7 3.00",
  ]
  expect tab.is_visible("Not read yet") and own_texts(tab, ".unread") == ["Hal"]
  expect own_texts(tab, ".thin")
    == ["A comparison between reviewers rests on each of these files alone: Ann, Cy, Ed and Flo."]
  expect own_texts(tab, ".mark.tied") == ["Tied at the line"; 3]
  tab.type("Interviews", "2")
  expect marked(tab, "Interview") == "Ben, Cy" and marked(tab, "Tied at the line") == ""
  tab.type("Interviews", "5")
  expect marked(tab, "Interview") == "Ben, Cy, Ann, Di, Flo"
    and marked(tab, "Tied at the line") == ""
}

test "with no chain there are groups and a proposal, and making it brings the ranking back" {
  set_time_limit(120s)
  broken = thin_sheet.replace("Cy,,4.5,4", "Cy,,4.5")
  tab = open_with(broken, 3)
  expect own_texts(tab, ".groups li") == ["Ash and Birch", "Cedar, Elm and Fir"]
  expect own_texts(tab, ".proposed li") == ["Cedar reads Ann’s file."]
  expect own_texts(tab, ".reviewers tr")
    == ["Reviewer Files read Shared", "Ash 2 1", "Birch 3 1", "Cedar 1 1", "Elm 2 2", "Fir 2 1"]
  expect own_texts(tab, ":is(.ranking, .mark, .thin)") == []
    and own_texts(tab, ".unread") == ["Hal"]
  enter(tab, broken.replace("Ann,3,4", "Ann,3,4,{each(0, 100)}"))
  expect own_texts(tab, ".ranking tbody tr").size == 7 and own_texts(tab, ".groups li") == []
}

// Stacked copies

test "an applicant on two lines has one file, and is listed after the other results" {
  tab = open_with("Name,Ash,Birch\nAnn,3\n\n ann ,,4", 6)
  expect own_texts(tab, ".reviewers tbody tr") == ["Ash 1 1 +0.50", "Birch 1 1 −0.50"]
  expect own_texts(tab, ".ranking tbody tr") == ["1 Ann Interview 3.50 1 3.50"]
  expect own_texts(tab, ".thin b") == ["Ann"]
    and own_texts(tab, "[translate=no] .spread") == ["Ann"]
  expect own_texts(tab, "h3")
    == ["A thin chain", "The reviewers", "The ranking", "On more than one line"]
}

const three_copies = """
  Name,Ash,Birch,Cedar
  Ann,70
  Ben
  Cy,50
  Di,72
  Name,Ash,Birch,Cedar
  Ann,,80
  Ben,,60
  Di,,75
  Name,Ash,Birch,Cedar
  BEN,,,65
  Cy,,,61
  Di,,,88
  Ed,,,76
  Ann
  """

test "three reviewers' copies are read as one sheet" {
  tab = open_with(three_copies, 2)
  expect own_texts(tab, ".reviewers tbody tr") == five_corrections
  expect own_texts(tab, ".ranking tbody tr") == five_places
  expect own_texts(tab, ".spread") == ["Ann, Ben, Cy and Di"]
  expect own_texts(tab, "h3") == ["The reviewers", "The ranking", "On more than one line"]
}

test "lines with no scores put nobody on more than one line, and a line at the end can make a chain" {
  text = "Name,Ash,Birch\nAnn,4\nBen,2\nHal\nAnn\nCy,,5\nhal,,"
  tab = open_with(text, 1)
  expect own_texts(tab, "h3") == ["No chain", "The reviewers", "Not read yet"]
  expect own_texts(tab, ".proposed li") == ["Birch reads Ann’s file."]
  expect own_texts(tab, ".unread") == ["Hal"]
  enter(tab, "{text}\nAnn,,4.5")
  expect own_texts(tab, ".reviewers tbody tr") == ["Ash 2 1 +0.25", "Birch 2 1 −0.25"]
  expect own_texts(tab, ".ranking tbody tr")
    == ["1 Cy Interview 4.75 1 5.00", "2 Ann 4.25 2 4.25", "3 Ben 2.25 3 2.00"]
  expect own_texts(tab, ".spread") == ["Ann"]
}

test "those on more than one line are listed by the alphabet, even with no chain" {
  tab = open_with("Name,Ash,Birch,Cedar\nZoe,1\nA10,1\na2,1\nHal\nCy,,,1\nZoe,,2\nA10,,2\nA2,,2", 1)
  expect own_texts(tab, "h3")
    == ["No chain", "The reviewers", "Not read yet", "On more than one line"]
  expect own_texts(tab, ".spread") == ["a2, A10 and Zoe"]
}

test "copies with tabs and a blank heading can be stacked" {
  tab = open_with("\tAsh\tBirch\nLee, Jo\t60\nKim\t62\n\tAsh\tBirch\t\nLee, Jo\t\t70\nRoy\t\t72", 1)
  expect own_texts(tab, ".reviewers tbody tr") == ["Ash 2 1 +5.00", "Birch 2 1 −5.00"]
  expect own_texts(tab, ".ranking tbody tr") == [
    "1 Kim Tied at the line 67.00 3 62.00",
    "1 Roy Tied at the line 67.00 1 72.00",
    "3 Lee, Jo 65.00 2 65.00",
  ]
  expect own_texts(tab, ".spread") == ["“Lee, Jo”"]
}

// Names

test "one person takes one interview, whatever the spaces in their name" {
  set_time_limit(120s)
  again = each("Jo  Lee", "Jo\u{a0}Lee", "Jo Lee\u{200b}")
  tab = open_with("Name,Ash,Birch\nAnn,4,4\nJo Lee,5\n{again},,5", 2)
  expect own_texts(tab, ".ranking tbody tr")
    == ["1 Jo Lee Interview 5.00 1 5.00", "2 Ann Interview 4.00 2 4.00"]
  expect own_texts(tab, ".spread") == ["Jo Lee"] and own_texts(tab, ".thin") == []
}

test "a curly apostrophe and a straight one make one person" {
  tab = open_with("Name,Ash,Birch\nO’Neil,3\no'neil,,4\nONeil,2", 1)
  expect own_texts(tab, ".ranking tbody tr")
    == ["1 O’Neil Interview 3.50 1 3.50", "2 ONeil 2.50 2 2.00"]
  expect own_texts(tab, ".spread") == ["O’Neil"]
  changed = "Name,Ash,Birch\nO’Neil,3\no'neil,4\nONeil,2"
  expect_refusal(tab, changed, 3, :two_scores(300, 400, "O’Neil", "Ash"))
  expect_refusal(tab, "Name,O'Neil,O’Neil\nAnn,3,4", 1, :reviewer_twice("O’Neil"))
}

test "quotes are part of a name, so a line break inside them splits it" {
  tab = open_with("Name\tAsh\tBirch\n\"Ann\nLee\"\t3\n\"Jo\nLee\"\t\t5\nBen\t4\t4", 1)
  expect own_texts(tab, ".reviewers td:last-child") == ["+0.50", "−0.50"]
  expect own_texts(tab, ".ranking tbody tr")
    == ["1 Ben Tied at the line 4.00 1 4.00", `1 Lee" Tied at the line 4.00 1 4.00`]
  expect own_texts(tab, ".unread") == [`"Ann and "Jo`] and own_texts(tab, ".spread") == [`Lee"`]
}

// The first line

test "a score can't be a reviewer's name, but an applicant may be a number" {
  set_time_limit(120s)
  tab = open_tab("/")
  expect_refusal(tab, "Ann,5,4\nBen,3,2\nCy,1,1", 1, :score_as_reviewer("5"))
  numbered = "Name,1,2\nAnn,50,70\nBen,60\nApplicant,1,2\nCy,,75"
  expect_refusal(tab, numbered, 1, :score_as_reviewer("1"))
  tab.type("Interviews", "1")
  enter(tab, "Name,R1,R2\n17,50,70\n18,60\n19,,75")
  expect own_texts(tab, ".ranking tbody tr")
    == ["1 18 Interview 70.00 2 60.00", "2 19 65.00 1 75.00", "3 17 60.00 2 60.00"]
}

// Separators

test "a sheet with tabs can have commas in its names, and a score of zero counts" {
  tab = open_with("\tAsh\tBirch\nLee, Jo\t60\t70\nKim\t62\nRoy\t\t72\nSam\t0", 1)
  expect own_texts(tab, ".reviewers tbody tr") == ["Ash 3 1 +5.00", "Birch 2 1 −5.00"]
  expect own_texts(tab, ".ranking tbody tr") == [
    "1 Kim Tied at the line 67.00 3 62.00",
    "1 Roy Tied at the line 67.00 1 72.00",
    "3 Lee, Jo 65.00 2 65.00",
    "4 Sam 5.00 4 0.00",
  ]
  expect own_texts(tab, ".thin")
    == ["A comparison between reviewers rests on this file alone: “Lee, Jo”."]
}

test "under tabs, a name may have a comma and a digit, or a comma and no scores" {
  tab = open_with("Name\tAsh\tBirch\nRoy, Al 2\t3\t4\nLee, Jo", 1)
  expect own_texts(tab, ".ranking tbody tr") == ["1 Roy, Al 2 Interview 3.50 1 3.50"]
  expect own_texts(tab, ".unread") == ["“Lee, Jo”"]
}

test "a copy with the other separator is refused, and with the same one it's counted" {
  set_time_limit(120s)
  (top, lower) = ("Name,Ash,Birch\nAnn,3,3\nBen,4\nCy,5", "Name,Ash,Birch\nBen,,5\nCy,,1")
  tab = open_tab("/")
  tab.type("Interviews", "1")
  expect_refusal(tab, "{top}\n{lower.replace(",", "\t")}", 5, :tabs_under_commas)
  expect_refusal(tab, "{top.replace(",", "\t")}\n{lower}", 6, :commas_under_tabs)
  for separator in [",", "\t"] {
    enter(tab, "{top}\n{lower}".replace(",", separator))
    expect own_texts(tab, ".reviewers td:last-child") == ["−0.50", "+0.50"]
    expect own_texts(tab, ".ranking tbody tr")
      == ["1 Ben Interview 4.50 1 4.50", "2 Ann 3.00 2 3.00", "2 Cy 3.00 2 3.00"]
  }
}

// Averages and totals

test "a spreadsheet's column of averages is refused, and makes no chain" {
  name = each("Average", "MEAN SCORE")
  text = "Name,Ash,Birch,{name}\nAnn,80,,80\nBen,70,,70\nCy,,60,60\nDi,,40,40"
  expect_refusal(open_tab("/"), text, 1, :summary_column(name))
}

test "a spreadsheet's line of averages is refused, and makes no chain" {
  apart = "Name,Ash,Birch\nAnn,80\nBen,70\nCy,,60\nDi,,40"
  tab = open_with(apart, 1)
  expect own_texts(tab, "h3") == ["No chain", "The reviewers"]
  expect_refusal(tab, "{apart}\nAverage,75,50", 6, :summary_line("Average"))
}

test "a heading may be Total, and a name may begin with Mean" {
  tab = open_with("Total,Ash,Meany\nMean Sophea,4,5\nBen,3", 1)
  expect own_texts(tab, ".ranking tbody tr")
    == ["1 Mean Sophea Interview 4.50 1 4.50", "2 Ben 3.50 2 3.00"]
}

// The limit of 300 applicants

fn expect_largest_results(tab: BrowserTab) {
  expect own_texts(tab, ".reviewers td:last-child").join(" ")
    == "+5.50 +4.50 +3.50 +2.50 +1.50 +0.50 −0.50 −1.50 −2.50 −3.50 −4.50 −5.50"
  ranking = own_texts(tab, ".ranking tbody tr")
  expect ranking[..2] == ["1 A300 Interview 81.50 7 81.50", "2 A299 Interview 81.25 1 86.25"]
  expect ranking.size == 300 and ranking[299] == "300 A1 6.75 300 1.75"
  expect own_texts(tab, ".thin") == []
}

test "the largest sheet is listed in full, and one more applicant is refused" {
  set_time_limit(120s)
  tab = open_with(round_robin(300), 6)
  expect_largest_results(tab)
  expect_refusal(tab, round_robin(301), 302, :too_many_applicants)
}

test "twelve copies of the largest sheet are listed in full, and one more applicant is refused" {
  set_time_limit(120s)
  copies = stacked(parse_sheet(round_robin(300)) else panic("blank"))
  tab = open_with(copies, 6)
  expect_largest_results(tab)
  expect own_texts(tab, ".spread")
    == ["{List.filled_by(299, at => "A{at + 1}").join(", ")} and A300"]
  expect_refusal(tab, "{copies}\nA301", 3613, :too_many_applicants)
}
