// Steps at the desk, for the page tests to use.
import test_tabs { BrowserTab, css }

pub fn card(reviewer: Str, name: Str) -> Text { css(".pile.by-{reviewer} .file", showing: name) }

pub fn choose(tab: BrowserTab, reviewer: Str, name: Str, choice: Str) {
  tab.click(card(reviewer, name))
  tab.click(choice)
}

pub fn pile(tab: BrowserTab, reviewer: Str) -> Text { shown(tab, ".pile.by-{reviewer} .file") }

pub fn shown(tab: BrowserTab, selector: Str) -> Text {
  tab.texts(css("#desk {selector}")).join(", ")
}
