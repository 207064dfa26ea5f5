// Steps at the desk, for the page tests to use.
import test_tabs { BrowserTab, css }

pub fn card(reviewer: Str, name: Str) -> Text { css(".pile.by-{reviewer} .file", showing: name) }

pub fn choose(tab: BrowserTab, reviewer: Str, name: Str, choice: Str) {
  tab.click(card(reviewer, name))
  tab.click(choice)
}

// Ada's, Bao's and Cleo's files join Stone to Marsh, Marsh to Brook, and Brook to Vale.
pub fn make_thin_chain(tab: BrowserTab) {
  choose(tab, "stone", "Ada", "Share with Marsh")
  choose(tab, "marsh", "Bao", "Share with Brook")
  choose(tab, "brook", "Cleo", "Share with Vale")
}

pub fn set_taste(tab: BrowserTab, taste: Int) {
  tab.type(css("#desk [aria-label='Personal taste']"), "{taste}")
}

pub fn use_method(tab: BrowserTab, method: Str) { tab.click(css("#desk button", text: method)) }

// Clicks one of the results under "Which plans are fair?".
pub fn pick_result(tab: BrowserTab, plan: Str, method: Str) {
  tab.click(css(".result[aria-label^='{plan}, {method}']"))
}

pub fn put_plan_on_desk(tab: BrowserTab, plan: Str, method: Str = "Raw scores") {
  pick_result(tab, plan, method)
  tab.click("Put this plan on the desk")
}

pub fn pile(tab: BrowserTab, reviewer: Str) -> Text { shown(tab, ".pile.by-{reviewer} .file") }

// The texts of all that match at the desk, joined by commas.
pub fn shown(tab: BrowserTab, selector: Str) -> Text {
  tab.texts(css("#desk {selector}")).join(", ")
}
