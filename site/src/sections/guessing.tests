import test_tabs { BoundingBox, css, open_tab }

with test_tabs

test "every guess fits until a file is shared, and then only the true one does" {
  set_time_limit(120s)
  tab = open_tab("/")
  for guess in ["-22", "19", "4"] {
    tab.type("Your guess", guess)
    expect tab.is_visible("That fits every score. So does every other guess.")
  }

  tab.click("Marsh reads Ada’s file too")
  expect tab.is_visible("That can’t be right. It puts Ada 15 points away from herself.")
  expect tab.texts(css("#guessing .shared")) == ["Ada 42", "Ada 57"]
  tab.type("Your guess", "20")
  expect tab.is_visible("That can’t be right. It puts Ada 1 point away from herself.")
  tab.type("Your guess", "-19")
  expect tab.is_visible("Stone marks 19 higher than Marsh")
  expect tab.is_visible("That can’t be right. It puts Ada 38 points away from herself.")
  tab.type("Your guess", "19")
  expect tab.is_visible("Stone marks 19 lower than Marsh")
  expect tab.is_visible("That fits every score, and no other guess does.")
  expect tab.texts(css("#guessing .by-stone .tag")).join(", ")
    == "Ada 57, Milo 65, Ines 76, Kofi 78, Uma 80, Femi 82"
}

test "the thread joins Ada's two marks" {
  set_time_limit(120s)
  tab = open_tab("/")
  tab.click("Marsh reads Ada’s file too")
  marks = tab.bounding_boxes(css("#guessing .shared"))
  thread = tab.bounding_box(css("#guessing path"))
  expect (thread.x - marks[0].x).abs() < 4.0 and (thread.x + thread.width - marks[1].x).abs() < 4.0
}

fn padded(box: BoundingBox, by: F64) -> BoundingBox {
  BoundingBox {
    x: box.x - by,
    y: box.y - by,
    width: box.width + 2.0 * by,
    height: box.height + 2.0 * by,
  }
}

test "on a phone, none of Stone's tags touches another file's tag or stem" {
  set_time_limit(120s)
  tab = open_tab("/")
  tab.set_reduced_motion(true)
  for width in [320, 390, 430, 831] {
    tab.resize(width, 800)
    expect tab.texts(css("#guessing .by-stone .tag")) == ["A", "M", "I", "K", "U", "F"]
    tags = tab.bounding_boxes(css("#guessing .by-stone .tag"))
    stems = tab.bounding_boxes(css("#guessing .by-stone .mark"))
    expect not padded(tags[3], 6.0).overlaps(tags[4])
    for at, tag in tags {
      expect tags.count(other => padded(tag, 1.5).overlaps(other)) == 1
      expect stems.filter(stem => padded(tag, 1.5).overlaps(stem)) == [stems[at]]
    }
  }
}

test "Stone and Marsh both average about 54, as the essay says" {
  expect scores(false).scores_by(:stone).sum() == 324
    and scores(false).scores_by(:marsh).sum() == 323
}
