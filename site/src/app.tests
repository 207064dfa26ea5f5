import test_tabs { css, open_tab }

with test_tabs

test "the lineup has everyone's merit, with the best six in gold" {
  tab = open_tab("/")
  expect tab.texts(css("#merit .deserving"))
    == ["Femi 75", "Uma 73", "Kofi 71", "Ines 69", "Priya 67", "Sami 65"]
  expect tab.texts(css("#merit li"))[23] == "Esme 32"
  bars = tab.bounding_boxes(css("#merit .bar"))
  expect bars.size == 24 and (bars[23].height / bars[0].height - 32.0 / 75.0).abs() < 0.01
}
