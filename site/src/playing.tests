// Steps for the page tests to share.
import test_tabs { BrowserTab, css, open_blank_tab, role, wait }
import ./bout { Papers }
import ./opponents { Opponent }

// It's muted, since any sound would move the test to Chromium, which is slower.
pub fn open_office() -> BrowserTab {
  tab = open_blank_tab()
  tab.store(:local, "muted", "true")
  tab.visit("/")
  tab
}

pub fn choose(tab: BrowserTab, move: Str) { tab.click(css(".choice strong", text: move)) }

// Makes each move, and waits for the Secretary's answer to it.
pub fn play(tab: BrowserTab, moves: [Str]) {
  for move in moves {
    choose(tab, move)
    wait(2s)
  }
}

pub fn status(tab: BrowserTab) -> Text { tab.texts(css(".turn h2")).join("") }

pub fn open_cabinet(tab: BrowserTab) { tab.click(css("header button", showing: "Case files")) }

pub fn open_case(tab: BrowserTab, title: Str) {
  open_cabinet(tab)
  tab.click(css(".folder strong", text: title))
}

pub fn open_challenge(tab: BrowserTab) { tab.click(css("header button", showing: "New duel")) }

pub fn start_duel(tab: BrowserTab, papers: Papers, opponent: Opponent) {
  open_challenge(tab)
  tab.click(role(:radio, opponent.full_name()))
  match papers {
    :case(case) => tab.type("Papers", case.title)
    :file(number) => tab.type("File number", "{number}")
  }

  tab.click("Start the duel")
}

pub fn slip(tab: BrowserTab) -> List<Text> { tab.texts(css(".slip .entry")) }

// Follows the hints to the end of the game, and returns the moves that they named.
pub fn follow_hints(tab: BrowserTab) -> List<Text> {
  var moves = List<Text>()
  while tab.count(css(".choice")) > 0 {
    tab.click("Get a hint")
    moves.extend(tab.texts(css(".hinted strong")))
    tab.click(css(".hinted"))
    wait(2s)
  }

  moves
}
