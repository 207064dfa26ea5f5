import test_tabs { css, open_tab, wait }

with test_tabs

test "the lineup has everyone's merit, with the best six in gold" {
  tab = open_tab("/")
  expect tab.texts(css("#merit .deserving"))
    == ["Femi 75", "Uma 73", "Kofi 71", "Ines 69", "Priya 67", "Sami 65"]
  expect tab.texts(css("#merit li"))[23] == "Esme 32"
  bars = tab.bounding_boxes(css("#merit .bar"))
  expect bars.size == 24 and (bars[23].height / bars[0].height - 32.0 / 75.0).abs() < 0.01
}

test "nothing spills off a phone or a tablet" {
  set_time_limit(120s)
  tab = open_tab("/")
  wait(1s)
  tab.click("A thin chain, Use shared files: 4.8")
  tab.click("Put this plan on the desk")
  tab.type(css("#desk [aria-label='Personal taste']"), "10")
  tab.type("Your guess", "22")
  for width in [360, 600, 840, 1000] {
    tab.resize(width, 800)
    expect not tab.overflows_horizontally(css("html, figure, .gaps, .results, .file"))
  }
}

test "the page survives being used at random" {
  set_time_limit(120s)
  open_tab("/").run_random_steps(60)
}
