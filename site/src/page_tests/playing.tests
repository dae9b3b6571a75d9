// Steps for the page tests to share.
import json
import test_tabs { BrowserTab, css, open_blank_tab, role, wait }
import ../bout { Papers }
import ../career { Career }
import ../cases { Case }
import ../games { file_2_win, lines_of, moves_of }
import ../opponents { Opponent }

pub fn open_office() -> BrowserTab { visit_muted(open_blank_tab()) }

// A window that's narrower than a tablet's is a phone's, and has a touch screen.
pub fn open_window(width: Int, height: Int) -> BrowserTab {
  tab = open_blank_tab()
  if width < 700 { tab.add_touch_screen() }
  tab.resize(width, height)
  tab.set_reduced_motion(true)
  visit_muted(tab)
}

// Any sound would move the test to Chromium, which is slower.
fn visit_muted(take tab: BrowserTab) -> BrowserTab {
  tab.store(:local, "muted", "true")
  tab.visit("/")
  tab
}

pub fn choose(tab: BrowserTab, move: Str) { tab.click(css(".choice strong", text: move)) }

// Makes each move, and waits for an official's answer to it.
pub fn play(tab: BrowserTab, moves: [Str]) {
  for move in moves {
    choose(tab, move)
    wait(2s)
  }
}

pub fn pencil(tab: BrowserTab, moves: [Str]) {
  tab.click("Think ahead in pencil")
  for move in moves { choose(tab, move) }
}

// The key that makes this move now.
pub fn key_for(tab: BrowserTab, move: Str) -> Text {
  place = tab.texts(css(".choice strong")).find(move) else panic("that isn't one of the choices")
  "{place + 1}"
}

// Plays from just after the Junior's opening in file 2, and wins.
pub fn win_file_2(tab: BrowserTab) {
  for move in moves_of(:keys, file_2_win) { play(tab, [move]) }
}

// Saves a case with these moves, as another tab would.
pub fn store_case(tab: BrowserTab, case: Case, moves: [Str], is_heard: Bool = true) {
  text = json.fill(`{"case": ?, "lines": ?}`, case, lines_of(:case(case), moves))
  tab.store(:local, "career", text, is_heard: is_heard)
}

pub fn status(tab: BrowserTab) -> Text { tab.texts(css(".turn h2")).join("") }

pub fn open_cabinet(tab: BrowserTab) { tab.click(css("header button", showing: "Case files")) }

pub fn open_case(tab: BrowserTab, title: Str) {
  open_cabinet(tab)
  tab.click(css(".folder strong", text: title))
}

pub fn open_challenge(tab: BrowserTab) { tab.click(css("header button", showing: "New duel")) }

pub fn start_duel(tab: BrowserTab, papers: Papers, opponent: Opponent) {
  open_challenge(tab)
  tab.click(role(:radio, opponent.full_name()))
  match papers {
    :case(case) => tab.type("Papers", case.title)
    :file(number) => tab.type("File number", "{number}")
  }

  tab.click("Start the duel")
}

pub fn slip(tab: BrowserTab) -> List<Text> { tab.texts(css(".slip .entry")) }

// The record as New duel shows it.
pub fn record(tab: BrowserTab) -> List<Text> {
  open_challenge(tab)
  expect tab.texts(css("dialog dt")) == ["Junior", "Deputy", "Secretary"]
  counts = tab.texts(css("dialog dd"))
  tab.click("Cancel")
  counts
}

pub fn saved_career(tab: BrowserTab) -> Career {
  text = tab.stored(:local, "career") else panic("nothing is saved")
  json.try_decode<Career>(text) else panic("what's saved can't be read")
}

pub type Aid = nothing | hint | plan | take_back

// Makes one move, and has some help. If that's early, the hint or the plan comes before the move,
// and a second move, to Bells, is taken back before he can answer it.
pub fn move_with_help(tab: BrowserTab, move: Str, aid: Aid, is_early: Bool = false) {
  if is_early { ask_for(tab, aid) }
  play(tab, [move])
  if not is_early { ask_for(tab, aid) }
  if aid == :take_back {
    choose(tab, "Forward to Bells")
    if not is_early { wait(2s) }
    tab.click("Take back")
  }
}

fn ask_for(tab: BrowserTab, aid: Aid) {
  if aid == :hint { tab.click("Get a hint") }
  if aid == :plan {
    tab.click("Read his plan")
    tab.click("Reseal it")
  }
}

// Follows the hints to the end of the game, and returns the moves that they named.
pub fn follow_hints(tab: BrowserTab) -> List<Text> {
  var moves = List<Text>()
  while tab.count(css(".choice")) > 0 {
    tab.click("Get a hint")
    moves.extend(tab.texts(css(".hinted strong")))
    tab.click(css(".hinted"))
    wait(2s)
  }

  moves
}
