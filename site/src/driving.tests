// The steps and readings that the page tests share.
import test_tabs { BrowserTab, css, open_tab, wait }

pub fn open_page() -> BrowserTab {
  tab = open_tab("/")
  wait(1s)
  tab
}

// Taps a frame's digits, and then a fate.
pub fn tap(tab: BrowserTab, frame: Int, fate: Str) {
  for digit in "{frame}".chars { tab.click(css(".digits button", text: "{digit}")) }
  tab.click(fate)
}

pub fn prompt(tab: BrowserTab) -> Text { tab.texts(css(".prompt > *")).join(" ") }

pub fn display(tab: BrowserTab) -> Text { tab.texts(css("#frame strong")).join("") }

pub fn notice(tab: BrowserTab) -> Text { tab.texts(css("#notice")).join("") }
