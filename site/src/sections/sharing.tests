import test_tabs { BrowserTab, css, open_tab }
import ../desk/steps {
  card, choose, make_thin_chain, pick_result, pile, set_taste, shown, use_method,
}
import ../parts/words { points }
import ../rules/people { pairs }

with test_tabs

test "there's no shortlist until a chain joins everyone, and then it's the right one" {
  set_time_limit(120s)
  tab = open_tab("/")
  expect shown(tab, ".no-shortlist li") == "Stone, Marsh, Brook, Vale"
  choose(tab, "stone", "Ada", "Share with Marsh")
  expect shown(tab, ".notice") == "Marsh gives Ada 57, where Stone gave 38."
  expect tab.name_of(card("marsh", "Ada")) == "Ada, 57 from Marsh, shared with Stone"
  choose(tab, "brook", "Cleo", "Share with Vale")
  expect shown(tab, ".no-shortlist li") == "Stone Marsh, Brook Vale"
  expect tab.has_text(css(".no-shortlist"), "joins these 2 groups")
  expect shown(tab, ".correction") == "uncorrected, uncorrected, uncorrected, uncorrected"
  choose(tab, "marsh", "Bao", "Share with Brook")
  expect shown(tab, ".shortlist li")
    == "Femi Stone 75, Uma Stone 73, Kofi Stone 71, Ines Stone 69, Priya Vale 67, Sami Brook 65"
  expect shown(tab, ".correction") == "+12 each, −7 each, +5 each, −10 each"
  expect shown(tab, ".workload") == "27 readings"
  choose(tab, "marsh", "Bao", "Take it off this pile")
  expect shown(tab, ".notice") == "Marsh no longer reads Bao’s file."
  expect shown(tab, ".tally") == "No fair answer"
}

// Reads numbers such as "57" and "−7.5 each", in tenths.
fn tenths(tab: BrowserTab, selector: Str) -> List<Int> {
  tab.texts(css("#desk {selector}")).map(text => {
    number = text.replace("−", "-").replace(" each", "").to_float() else panic("not a number")
    (10.0 * number).round().to_int() else panic("too large")
  })
}

// The scores on one reviewer's cards, by name.
fn cards(tab: BrowserTab, reviewer: Str) -> Map<Text, Int> {
  scores = tenths(tab, ".pile.by-{reviewer} .file b")
  var found = Map<Text, Int>()
  for at, name in tab.texts(css(".pile.by-{reviewer} .file .name")) { found[name] = scores[at] }
  found
}

test "with taste, the corrections and the shortlist follow from the scores on the cards" {
  set_time_limit(120s)
  tab = open_tab("/")
  make_thin_chain(tab)
  set_taste(tab, 10)
  piles = ["stone", "marsh", "brook", "vale"].map(reviewer => cards(tab, reviewer))
  added = tenths(tab, ".correction")
  expect added != [120, -70, 50, -100]

  // On a thin chain, each shared file's two corrected scores agree.
  var corrected = Map<Text, Int>()
  for at, scores in piles {
    for name, score in scores {
      if corrected.get(name) is some(earlier) { expect score + added[at] == earlier }
      corrected[name] = score + added[at]
    }
  }

  best = corrected.keys().sorted_by(name => (-corrected[name], name))[..6]
  expect shown(tab, ".shortlist .tag") == best.join(", ")
  expect tenths(tab, ".shortlist li b") == best.map(name => corrected[name])
}

test "with taste, all six estimates follow from the scores on the cards, to a tenth" {
  set_time_limit(120s)
  tab = open_tab("/")
  for name in ["Ada", "Femi"] { choose(tab, "stone", name, "Share with Marsh") }
  for name in ["Bao", "Jun"] { choose(tab, "marsh", name, "Share with Brook") }
  choose(tab, "brook", "Cleo", "Share with Vale")
  set_taste(tab, 10)
  piles = ["stone", "marsh", "brook", "vale"].map(reviewer => cards(tab, reviewer))

  // Each link's gap is the average over its shared files, and the gaps add up along the chain.
  links = List.filled_by(3, at => {
    both = piles[at].keys().filter(name => piles[at + 1].has(name))
    both.sum(name => piles[at + 1][name] - piles[at][name]) / both.size
  })

  expect links.any(gap => gap % 10 != 0)
  expect tab.texts(css(".gaps td b")) == pairs().map(((a, b)) => {
    gap = links[Int(a)..Int(b)].sum()
    if gap == 0 { return "Neither" }
    "{if gap > 0 { a.label } else { b.label }} by {points(gap.abs())}"
  })
}

test "a file with three readers names them all, on its cards and on the shortlist" {
  set_time_limit(120s)
  tab = open_tab("/")
  use_method(tab, "Raw scores")
  choose(tab, "stone", "Femi", "Share with Marsh")
  choose(tab, "stone", "Femi", "Share with Vale")
  expect tab.name_of(card("marsh", "Femi")) == "Femi, 82 from Marsh, shared with Stone and Vale"
  expect ["stone", "marsh", "brook", "vale"].map(
    reader => tab.count(css(".pile.by-marsh .clips .by-{reader}"))
  ) == [1, 0, 0, 1]

  // Femi gets 63, 82 and 85.
  expect tab.texts(css("#desk .shortlist li"))[1] == "Femi Stone Marsh Vale 76.7"
}

test "neither raw scores nor leveling finds the right six" {
  set_time_limit(120s)
  tab = open_tab("/")
  use_method(tab, "Raw scores")
  expect shown(tab, ".shortlist .tag") == "Priya, Dev, Nia, Xavi, Bao, Femi"
  expect shown(tab, ".correction") == "uncorrected, uncorrected, uncorrected, uncorrected"
  expect shown(tab, ".file.deserving .name") == "Femi, Ines, Kofi, Uma, Sami, Priya"
  use_method(tab, "Level the averages")
  expect shown(tab, ".shortlist .tag") == "Sami, Nia, Priya, Gita, Bao, Dev"
  expect shown(tab, ".correction") == "+0 each, +0.2 each, +9.8 each, −10 each"
}

test "the menu won't give anyone a file twice, or leave one unread" {
  set_time_limit(120s)
  tab = open_tab("/")
  tab.click(card("stone", "Ada"))
  expect tab.is_disabled("Take it off this pile")
  tab.click("Share with Vale")
  tab.press_in(card("stone", "Ada"), "enter")
  expect tab.is_disabled("Share with Vale") and tab.is_disabled("Move to Vale")
  expect tab.is_enabled("Move to Brook") and tab.is_enabled("Take it off this pile")
}

test "a pile can be emptied, and a reset can be undone" {
  set_time_limit(120s)
  tab = open_tab("/")
  expect tab.is_disabled("Undo") and tab.is_disabled("Reset")
  for name in ["Ada", "Femi", "Ines", "Kofi", "Milo", "Uma"] {
    choose(tab, "stone", name, "Move to Vale")
  }

  expect shown(tab, ".notice") == "Uma’s file moves from Stone to Vale. Its merit is still 73."
  expect tab.is_visible("has no files") and shown(tab, ".no-shortlist li") == "Marsh, Brook, Vale"
  tab.click("Reset")
  expect pile(tab, "stone") == "Ada 38, Femi 63, Ines 57, Kofi 59, Milo 46, Uma 61"
  tab.click("Undo")
  tab.click("Undo")
  expect pile(tab, "stone") == "Uma 61"
}

test "Reset, Undo and a plan all leave the committee as the reader set it" {
  set_time_limit(120s)
  tab = open_tab("/")
  choose(tab, "stone", "Ada", "Share with Marsh")
  tab.type(css("#desk .by-stone input"), "3")
  set_taste(tab, 4)
  pick_result(tab, "A thin chain", "Raw scores")
  committee = "Stone generous by 3, Marsh generous by 7, Brook harsh by 5, Vale generous by 10"
  for (button, readings) in [("Reset", 24), ("Undo", 25), ("Put this plan on the desk", 27)] {
    tab.click(button)
    expect shown(tab, ".workload") == "{readings} readings"
    expect shown(tab, ".tempers .words") == "{committee}, Personal taste up to ±4"
  }
}

test "a naive shortlist owns up to its assumption, until a chain joins everyone" {
  set_time_limit(120s)
  tab = open_tab("/")
  use_method(tab, "Raw scores")
  expect tab.has_text(css(".assumption"), "the reviewers are equally harsh")
  use_method(tab, "Level the averages")
  for reviewer in ["Marsh", "Brook", "Vale"] {
    expect tab.has_text(css(".assumption"), "the piles are equally strong")
    expect tab.is_visible("Can’t say")
    choose(tab, "stone", "Ada", "Share with {reviewer}")
  }

  expect shown(tab, ".assumption") == "" and not tab.is_visible("Can’t say")
}
