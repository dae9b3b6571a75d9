// The shortcuts, and what the keys do in a dialog.
import test_tabs { BrowserTab, css, role, wait }
import ../keys { commands }
import ../games { abolition_pile }
import ./playing {
  open_cabinet, open_case, open_office, play, slip, start_duel, status, store_case,
}

with test_tabs

test "the keys play a game, and do nothing while it's his move" {
  tab = open_office()
  tab.press("2")
  for key in ["1", "p", "h"] { tab.press(key) }
  expect status(tab) == "The Secretary’s move, at Tea"
  wait(2s)
  for key in ["p", "3", "z", "z", "p", "1"] { tab.press(key) }
  expect tab.is_visible("You won with no help, which earns a distinction.")
}

test "a key that's still down when he has answered doesn't make your next move" {
  tab = open_office()
  tab.key_down("2")
  wait(2s)
  tab.key_repeat("2")
  tab.key_up("2")
  expect slip(tab) == ["You forward to Tea", "He forwards to Rain"]
}

test "holding any shortcut does no more than pressing it" {
  set_time_limit(120s)
  key = each(commands.map(command => command.keys))
  tab = open_office()

  // There are moves to take back here, and plenty still to make.
  store_case(tab, :abolition, abolition_pile[..4])
  if each(false, true) {
    tab.click("Think ahead in pencil")
    for _ in 0..2 { tab.press("2") }
  }

  tab.key_down(key)
  wait(2s)
  once = (tab.screen(), tab.stored(:local, "career"))
  tab.key_repeat(key)
  expect (tab.screen(), tab.stored(:local, "career")) == once
}

test "no move is made from behind the rules" {
  tab = open_office()
  tab.click("How to play")
  tab.press("1")
  tab.click("Understood")
  expect status(tab) == "Your move, at Forms"
}

fn games(tab: BrowserTab) -> (Text?, Text?, List<Text>) {
  (tab.stored(:local, "career"), tab.stored(:local, "duels"), slip(tab))
}

// The openers are read from the page, so that a dialog that's added later is tried too.
test "in a dialog that has just opened, no key changes a game or a sketch" {
  set_time_limit(120s)
  tab = open_office()
  open_case(tab, "The Window")
  play(tab, ["Forward to Haste"])
  if each(false, true) {
    start_duel(tab, :case(:goose), :junior)
    play(tab, ["Forward to Tea"])
  }

  var openers = tab.texts(css("header button span"))
  expect openers.has("Case files")
  if each(false, true) {
    tab.click("Think ahead in pencil")
    tab.press("1")
  } else {
    openers.push("Read his plan")
  }

  for opener in openers {
    tab.click(css("button", showing: opener))
    before = games(tab)
    for key in ["space", "enter", "down", "right"] + keys.commands.map(command => command.keys) {
      tab.press(key)
      expect games(tab) == before and tab.count(css("dialog")) == 1
    }

    tab.press("escape")
    expect games(tab) == before
  }
}

test "every dialog opens at its heading, even on a phone that's on its side" {
  set_time_limit(120s)
  tab = open_office()
  tab.set_reduced_motion(true)
  tab.resize(740, 340)
  open_case(tab, "The Abolition")
  for opener in ["Case files", "New duel", "How to play", "Read his plan"] {
    tab.click(css("button", showing: opener))
    (frame, heading) = (tab.bounding_box(css("dialog")), tab.bounding_box(css("dialog h2")))
    expect frame.y <= heading.y and heading.y + heading.height <= frame.y + frame.height
    tab.press("escape")
  }
}

fn title(tab: BrowserTab) -> Text { tab.texts(css(".petition h2")).join("") }

test "Space scrolls Case files, and neither it nor Enter costs a game" {
  set_time_limit(120s)
  is_duel = each(false, true)
  tab = open_office()
  tab.set_reduced_motion(true)
  tab.resize(1366, 650)
  open_case(tab, "The Window")
  play(tab, ["Forward to Haste"])
  if is_duel { start_duel(tab, :file(1), :junior) }

  open_cabinet(tab)
  top = tab.bounding_box(css("dialog h2")).y
  tab.press("space")
  wait(1s)
  expect tab.count(css("dialog")) == 1 and tab.bounding_box(css("dialog h2")).y < top
  tab.press("enter")
  tab.click("Close")

  for _ in 0..2 {
    expect title(tab) == if is_duel { "File 1" } else { "The Window" }
    tab.reload()
  }

  if is_duel { tab.click(role(:tab, "Case: The Window")) }
  expect slip(tab) == ["You forward to Haste", "He refers to Birds"]
}

test "a case can be picked with the keyboard alone" {
  set_time_limit(120s)
  tab = open_office()
  tab.press("tab")
  tab.press("enter")
  for case in ["The Goose", "The Window", "The Pencil"] {
    tab.press("tab")
    expect tab.texts(css(".folder:focus-visible strong")) == [case]
  }

  tab.press("enter")
  expect title(tab) == "The Pencil" and slip(tab).is_empty() and tab.count(css("dialog")) == 0
}
