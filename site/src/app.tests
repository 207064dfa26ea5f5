import random
import test_tabs { BrowserTab, css, open_blank_tab, open_tab, wait }
import ./desk/steps { put_plan_on_desk, set_taste, use_method }
import ./parts/words { listed }
import ./rules/people { pairs }

with test_tabs

test "the lineup has everyone's merit, with the best six in gold" {
  tab = open_tab("/")
  expect tab.texts(css("#merit .deserving"))
    == ["Femi 75", "Uma 73", "Kofi 71", "Ines 69", "Priya 67", "Sami 65"]
  expect tab.texts(css("#merit li"))[23] == "Esme 32"
  bars = tab.bounding_boxes(css("#merit .bar"))
  expect bars.size == 24 and (bars[23].height / bars[0].height - 32.0 / 75.0).abs() < 0.01
}

fn pressed_in_pickers(tab: BrowserTab) -> List<Text> {
  [
    "#leveling [aria-label='How to rank the files']",
    "#desk [aria-label='What dragging does']",
    "#desk [aria-label='How to rank the files']",
    "#planning [aria-label='How the files are dealt']",
  ].map(picker => tab.texts(css("{picker} [aria-pressed=true]")).join(" and "))
}

test "each picker has one button pressed, which only its own buttons change" {
  set_time_limit(120s)
  tab = open_tab("/")
  expect pressed_in_pickers(tab)
    == ["Raw scores", "Drag to share", "Use shared files", "One strong pile"]
  tab.click("Drag to move")
  use_method(tab, "Level the averages")
  tab.click("Random piles")
  picked: List<Text> = ["Raw scores", "Drag to move", "Level the averages", "Random piles"]
  expect pressed_in_pickers(tab) == picked
  put_plan_on_desk(tab, "Fixed pairs")
  expect pressed_in_pickers(tab) == picked
}

fn expect_to_fit(tab: BrowserTab, widths: [Int]) {
  boxes = [
    "html", "figure", ".controls", ".words", ".shortlist li", ".file", ".gaps", ".results",
    ".scores",
  ]
  for width in widths {
    tab.resize(width, 800)
    spilling = boxes.filter(box => tab.overflows_horizontally(css(box)))
    expect spilling.map(box => "{box} at {width}") == []
    last_method = tab.bounding_box("Use shared files")
    expect last_method.x + last_method.width <= F64(width)
  }
}

test "the page fits every screen, from how it starts to its longest words and fullest piles" {
  set_time_limit(5m)
  tab = open_blank_tab()
  if each(true, false) { tab.add_touch_screen() }
  tab.resize(320, 640)
  tab.visit("/")
  tab.set_reduced_motion(true)
  for figure in ["#harshness", "#leveling"] { tab.click(css("{figure} summary")) }
  expect_to_fit(tab, [320])

  // A thin chain names the most go-betweens.
  put_plan_on_desk(tab, "A thin chain", method: "Use shared files")
  set_taste(tab, 10)
  tab.type("Your guess", "22")
  wait(1s)
  expect_to_fit(tab, [360, 600, 840, 1000])

  put_plan_on_desk(tab, "Everyone reads everything")
  tab.type("Your guess", "-22")
  tab.type("Stone’s pile", "6")
  tab.click(css("#leveling button", text: "Level the averages"))
  for figure in ["#harshness", "#desk"] { tab.type(css("{figure} .by-marsh input"), "15") }

  // These are both ends of each layout.
  expect_to_fit(tab, [320, 359, 360, 831, 832, 959, 960, 1023, 1024, 1055, 1056, 1920])
}

// What a figure's table of scores says, in the words of its tooltips.
fn scores_in_print(tab: BrowserTab, figure: Str) -> List<Text> {
  tab.press_in(css("{figure} summary"), "enter")
  tab.texts(css("{figure} tbody tr")).map(row => {
    [_, name, _, merit, score] = row.words().list() else panic("not a row of scores")
    "{name}: merit {merit}, score {score}"
  })
}

// The same for the names that show on two of the desk's piles.
fn overlaps_in_print(tab: BrowserTab) -> List<Text> {
  pairs().map(((a, b)) => {
    others = tab.texts(css(".pile.by-{b.name} .name"))
    both = tab.texts(css(".pile.by-{a.name} .name")).filter(name => others.has(name))
    "{a.label} and {b.label} both read {listed(both.map(name => name[..]))}"
  })
}

test "all that any tooltip says can be read without hovering" {
  set_time_limit(120s)
  var rng = random.new(each(1, 2))
  tab = open_tab("/")
  for slider in ["#harshness .by-marsh", "#harshness .by-vale", "#leveling .by-stone"] {
    tab.type(css("{slider} input"), "{rng.between(-15, 15)}")
  }

  tab.type("Stone’s pile", "{rng.between(3, 6)}")
  tab.click(css("#leveling button", text: "Level the averages"))
  put_plan_on_desk(tab, "Rotating pairs")
  in_print = [
    ("#harshness", scores_in_print(tab, "#harshness")),
    ("#leveling", scores_in_print(tab, "#leveling")),
    ("#desk", overlaps_in_print(tab)),
  ]

  expect tab.count(css("[data-tip]")) == in_print.sum(((_, facts)) => facts.size)
  for (figure, facts) in in_print {
    tips = facts.map(fact => "{figure} [data-tip='{fact}']")
    expect tab.count(css(tips.join(", "))) == facts.size
  }
}

test "the page survives being used at random" {
  set_time_limit(120s)
  open_tab("/").run_random_steps(60)
}
