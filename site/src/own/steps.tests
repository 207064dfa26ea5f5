// Steps in "Your own search", for the page tests to use.
import test_tabs { BrowserTab, css, open_tab }

pub const thin_sheet = """
  Applicant,Ash,Birch,Cedar,Elm,Fir
  Ann,3,4
  Ben,3.5
  Cy,,4.5,4
  Di,,4
  Ed,,,3,4.5
  Flo,,,,5,4
  Gus,,,,,3
  Hal
  """

pub fn enter(tab: BrowserTab, text: Str) {
  tab.type("Your scores", "")
  tab.paste("Your scores", text)
}

pub fn open_with(text: Str, interviews: Int) -> BrowserTab {
  tab = open_tab("/")
  enter(tab, text)
  tab.type("Interviews", "{interviews}")
  tab
}

pub fn own_texts(tab: BrowserTab, selector: Str) -> List<Text> { tab.texts(css("#own {selector}")) }

pub fn marked(tab: BrowserTab, mark: Str) -> Text {
  own_texts(tab, ".ranking td:nth-child(2)")
    .filter_map(cell => cell.strip_suffix(" {mark}").map(name => Text(name)))
    .join(", ")
}
