// The notice that a damaged save has started afresh.
import test_tabs { BrowserTab, css, role, wait }
import ../career { loses_awards, read_career }
import ../duels { loses_record, read_duels }
import ./playing { open_case, open_office, play, record, slip, start_duel, win_file_2 }

with test_tabs

const awards_lost = "Your awards couldn’t be read, and have started afresh."
const record_lost = "Your record of duels couldn’t be read, and has started afresh."

fn notices(tab: BrowserTab) -> List<Text> { tab.texts(css("[role=alert] p")) }

// The cases that have been won, and the files on the Junior's record.
fn wins(tab: BrowserTab) -> (Text, Text) {
  (tab.texts(css("header small")).join(""), record(tab)[0])
}

fn truncated(text: Str) -> Text { text[..text.size - 1] }

test "a save that has lost its last character starts afresh, and the page says which" {
  set_time_limit(120s)
  tab = open_office()
  expect notices(tab).is_empty()
  play(tab, ["Forward to Tea", "Forward to Ink"])
  start_duel(tab, :file(2), :junior)
  wait(2s)
  win_file_2(tab)
  tab.reload()
  expect notices(tab).is_empty() and wins(tab) == ("1 of 16 won", "1")

  (key, notice, left) = each(
    ("career", awards_lost, ("0 of 16 won", "1")),
    ("duels", record_lost, ("1 of 16 won", "0")),
  )
  damaged = truncated(tab.stored(:local, key) else panic("nothing is saved"))
  tab.store(:local, key, damaged, is_heard: false)
  tab.reload()
  expect notices(tab) == [notice] and wins(tab) == left
  expect tab.stored(:local, key) == damaged
}

// Each of these has one win.
table IntactSave | text: Str | notice: Str {
  career         | `{"case":"window","lines":[1,2],"had_help":false,"awards":[["goose","pass"]],"set_aside":[]}` | awards_lost
  duels          | `{"in_hand":null,"is_showing":false,"record":[["junior",2]],"set_aside":[]}` | record_lost
}

test "wherever a save is damaged, that's noticed exactly if its wins are gone" {
  (save, damage) = (each(IntactSave.all), each("cut", "dropped", "changed"))
  for at in 0..save.text.size {
    (head, tail) = (save.text[..at], save.text[at + 1..])
    text = match damage {
      "cut" => "{head}"
      "dropped" => "{head}{tail}"
      else => "{head}x{tail}"
    }

    if save == :career {
      expect loses_awards(text) == ((read_career(text)?.awards.size else 0) == 0)
    } else {
      expect loses_record(text) == ((read_duels(text)?.record.size else 0) == 0)
    }
  }
}

test "however the page comes upon the damage, it says so exactly if the wins are gone" {
  set_time_limit(120s)
  save = each(IntactSave.all)
  tab = open_office()
  for intact in IntactSave.all { tab.store(:local, intact.name, intact.text) }
  if save == :duels { start_duel(tab, :case(:window), :junior) }
  way = each("reload", "told", "move", "answer", "hint", "another game")
  if way == "answer" { tab.press("1") }

  // A tab that was frozen hears nothing, and only finds the damage as it saves.
  is_json = each(false, true)
  text = if is_json { "\{}" } else { truncated(save.text) }
  tab.store(:local, save.name, text, is_heard: way == "told")
  match way {
    "reload" => tab.reload()
    "move" => tab.press("1")
    "hint" => tab.press("h")
    "another game" if save == :career => open_case(tab, "The Pencil")
    "another game" => start_duel(tab, :file(1), :junior)
    else => {}
  }

  wait(2s)
  if is_json or way == "reload" {
    expect wins(tab) == if save == :career { ("0 of 16 won", "1") } else { ("1 of 16 won", "0") }
    expect notices(tab) == [save.notice]
  } else {
    // A page that's open keeps what it has, in place of text that it can't read at all.
    expect wins(tab) == ("1 of 16 won", "1") and notices(tab).is_empty()
  }
}

test "a sound save with no wins, or only one that was set aside, gets no notice" {
  tab = open_office()
  start_duel(tab, :file(1), :junior)
  tab.store(:local, "career", `{"awards":[],"set_aside":[["seventeenth","pass"]]}`)
  tab.reload()
  expect notices(tab).is_empty() and wins(tab) == ("0 of 16 won", "0")
}

test "there's no notice if only the games in hand, and some of the wins, can't be read" {
  tab = open_office()
  tab.store(:local, "career", `{"case":"window","lines":"x","awards":[["goose","pass"],7]}`)
  tab.store(:local, "duels", `{"in_hand":7,"is_showing":true,"record":[["deputy",7],7]}`)
  tab.reload()
  expect notices(tab).is_empty() and tab.count(role(:tab)) == 0
  expect tab.texts(css(".petition h2")) == ["The Goose"] and slip(tab).is_empty()
  expect tab.is_visible("1 of 16 won")
  expect record(tab) == ["0", "1", "0"]
}

const both_lost = "Your awards and your record couldn’t be read, and have started afresh."

fn open_damaged() -> BrowserTab {
  tab = open_office()
  for save in IntactSave.all {
    tab.store(:local, save.name, truncated(save.text), is_heard: false)
  }

  tab.reload()
  tab
}

test "the notice outlasts everything but Dismiss and a real move of the player's" {
  set_time_limit(120s)
  tab = open_damaged()
  expect notices(tab) == [both_lost]

  // These save over both of the damaged saves, and he opens file 2.
  tab.click("Get a hint")
  open_case(tab, "The Window")
  start_duel(tab, :file(2), :junior)
  wait(1m)
  for key in ["p", "1"] { tab.press(key) }
  expect notices(tab) == [both_lost] and slip(tab).size == 2

  match each("dismiss", "ink", "move") {
    "dismiss" => tab.click("Dismiss")
    "ink" => tab.click("Ink it in")
    else => for key in ["p", "1"] { tab.press(key) }
  }

  for _ in 0..2 {
    wait(2s)
    expect notices(tab).is_empty() and tab.is_visible(role(:region, "The Junior"))
    tab.reload()
  }
}

test "a notice that's dismissed comes back at each visit, until the damaged save is replaced" {
  tab = open_office()
  tab.store(:local, "career", `{`, is_heard: false)
  tab.reload()
  expect notices(tab) == [awards_lost]
  tab.click("Dismiss")
  expect notices(tab).is_empty()
  tab.reload()
  expect notices(tab) == [awards_lost]
  tab.click("Get a hint")
  expect notices(tab) == [awards_lost]
  tab.reload()
  expect notices(tab).is_empty()
}

test "the notice is in view, covers no button, and moves none when it goes" {
  set_time_limit(120s)
  (width, height) = each((320, 640), (800, 700), (1366, 650))
  tab = open_damaged()
  tab.set_reduced_motion(true)
  tab.resize(width, height)
  (notice, words) = (tab.bounding_box(role(:alert)), tab.bounding_box(css("[role=alert] p")))
  expect 0.0 <= notice.y <= words.y and words.y + words.height <= notice.y + notice.height
  expect tab.bounding_boxes(css("button")).count(button => button.overlaps(notice)) == 1

  tab.scroll_by(css(".board"), 0.0, 200.0)
  wait(1s)
  expect tab.bounding_box(role(:alert)).y >= 0.0
  buttons = tab.bounding_boxes(css(".turn footer button"))
  tab.press("1")
  expect notices(tab).is_empty() and tab.bounding_boxes(css(".turn footer button")) == buttons
}
