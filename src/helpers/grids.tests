// An analyst's steps in a count's table.
import test_tabs { BrowserTab, css }

pub const grid = css("[role=grid]")

pub fn names_shown(tab: BrowserTab) -> List<Text> { tab.texts(css(".sheet tbody td:first-child")) }

// Rows count from 0.
pub fn choose_figure(tab: BrowserTab, row: Int) {
  tab.click(css(".sheet tbody td", text: names_shown(tab)[row]))
  tab.press("arrowright")
}

pub fn type_down(tab: BrowserTab, figures: [Int]) {
  for people in figures {
    for digit in "{people}".chars { tab.press("{digit}") }
    tab.press("enter")
  }
}
