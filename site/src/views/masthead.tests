import test_tabs { BrowserTab, css }
import ../keys
import ../page_tests/playing { open_case, open_office, play, slip, start_duel }

with test_tabs

fn games(tab: BrowserTab) -> (Text?, Text?, List<Text>) {
  (tab.stored(:local, "career"), tab.stored(:local, "duels"), slip(tab))
}

// The openers are read from the page, so that a dialog that's added later is tried too.
test "in a dialog that has just opened, no key changes a game or a sketch" {
  set_time_limit(120s)
  tab = open_office()
  open_case(tab, "The Window")
  play(tab, ["Forward to Haste"])
  if each(false, true) {
    start_duel(tab, :case(:goose), :junior)
    play(tab, ["Forward to Tea"])
  }

  var openers = tab.texts(css("header button span"))
  expect openers.has("Case files")
  if each(false, true) {
    tab.click("Think ahead in pencil")
    tab.press("1")
  } else {
    openers.push("Read his plan")
  }

  for opener in openers {
    tab.click(css("button", showing: opener))
    before = games(tab)
    for key in ["space", "enter", "down", "right"] + keys.commands.map(command => command.keys) {
      tab.press(key)
      expect games(tab) == before and tab.count(css("dialog")) == 1
    }

    tab.press("escape")
    expect games(tab) == before
  }
}
