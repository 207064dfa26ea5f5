import test_tabs { css, open_tab }

with test_tabs

test "Ines's fate depends on her reader" {
  set_time_limit(120s)
  tab = open_tab("/")
  for (reader, fate) in [
    ("Stone", "57, 13th of 24, Rejected"),
    ("Marsh", "76, 3rd of 24, Interview"),
    ("Brook", "64, 7th of 24, Rejected"),
    ("Vale", "79, 2nd of 24, Interview"),
    ("Stone", "57, 13th of 24, Rejected"),
  ] {
    tab.click(css("#opening button", text: reader))
    expect tab.texts(css("#opening dd, .stamp")).join(", ") == "{reader}, {fate}"
  }
}
