// Steps for the page tests to share.
import test_tabs { BrowserTab, css, open_blank_tab, wait }

// It's muted, since any sound would move the test to Chromium, which is slower.
pub fn open_office() -> BrowserTab {
  tab = open_blank_tab()
  tab.store(:local, "muted", "true")
  tab.visit("/")
  tab
}

pub fn choose(tab: BrowserTab, move: Str) { tab.click(css(".choice strong", text: move)) }

// Makes each move, and waits for the Secretary's answer to it.
pub fn play(tab: BrowserTab, moves: [Str]) {
  for move in moves {
    choose(tab, move)
    wait(2s)
  }
}

pub fn status(tab: BrowserTab) -> Text { tab.texts(css(".turn h2")).join("") }

pub fn open_cabinet(tab: BrowserTab) { tab.click(css("header button", showing: "Case files")) }

pub fn open_case(tab: BrowserTab, title: Str) {
  open_cabinet(tab)
  tab.click(css(".folder strong", text: title))
}
