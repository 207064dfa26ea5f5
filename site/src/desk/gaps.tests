import test_tabs { css, open_tab }
import ./steps { choose, make_thin_chain, set_taste, shown }

with test_tabs

test "only reviewers with a chain between them get an estimate" {
  set_time_limit(120s)
  tab = open_tab("/")
  choose(tab, "stone", "Ada", "Share with Marsh")
  choose(tab, "marsh", "Bao", "Share with Brook")
  expect tab.texts(css(".gaps tbody tr")) == [
    "Stone or Marsh Direct Stone by 19 Stone by 19",
    "Stone or Brook Through Marsh Stone by 7 Stone by 7",
    "Stone or Vale None Can’t say Stone by 22",
    "Marsh or Brook Direct Brook by 12 Brook by 12",
    "Marsh or Vale None Can’t say Marsh by 3",
    "Brook or Vale None Can’t say Brook by 15",
  ]
  tab.type(css("#desk .by-brook input"), "-12")
  expect tab.texts(css(".gaps tbody tr"))[1] == "Stone or Brook Through Marsh Neither Neither"
}

test "the essay's chain from Stone to Vale names both go-betweens, in order" {
  set_time_limit(120s)
  tab = open_tab("/")
  make_thin_chain(tab)
  expect tab.texts(css(".gaps tbody tr"))[2]
    == "Stone or Vale Through Marsh and Brook Stone by 22 Stone by 22"
  choose(tab, "marsh", "Ada", "Move to Brook")
  choose(tab, "brook", "Cleo", "Move to Marsh")
  expect tab.texts(css(".gaps tbody tr"))[2]
    == "Stone or Vale Through Brook and Marsh Stone by 22 Stone by 22"
}

test "with taste, the estimate follows the two visible scores and not the truth" {
  set_time_limit(120s)
  tab = open_tab("/")
  choose(tab, "stone", "Ada", "Share with Marsh")
  set_taste(tab, 10)
  scores = tab.texts(css(".file.shared b")).filter_map(text => text.to_int())
  seen = scores[1] - scores[0]
  expect seen != 19
  expect tab.texts(css(".gaps tbody tr"))[0] == "Stone or Marsh Direct Stone by {seen} Stone by 19"
  expect shown(tab, ".notice") == "Drag a file to another pile, or click it for a menu."
}

test "an arc joins the two reviewers who share files" {
  set_time_limit(120s)
  tab = open_tab("/")
  choose(tab, "marsh", "Bao", "Share with Vale")
  expect shown(tab, ".links .tag") == "Bao"
  choose(tab, "vale", "Dev", "Share with Marsh")
  expect tab.name_of(css(".links .tag", text: "2 files")) == "Marsh and Vale both read Bao and Dev"
  arc = tab.bounding_box(css(".links .shared"))
  middles = tab.bounding_boxes(css(".pile .face")).map(face => face.x + face.width / 2.0)
  expect (arc.x - middles[1]).abs() < 3.0 and (arc.x + arc.width - middles[3]).abs() < 3.0
  label = tab.bounding_box(css(".links .tag"))
  expect label.x < middles[2] < label.x + label.width and label.y < arc.y < label.y + label.height
}
