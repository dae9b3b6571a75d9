import test_tabs { BrowserTab, css, role, wait }
import ../career { read_saved }
import ../duels { read_saved_duels }
import ../playing { open_case, open_challenge, open_office, play, start_duel }

with test_tabs

const awards_lost = "Your awards couldn’t be read, and have started afresh."
const record_lost = "Your record of duels couldn’t be read, and has started afresh."

fn notices(tab: BrowserTab) -> List<Text> { tab.texts(css("[role=alert] p")) }

// The cases that have been won, and the files on the Junior's record.
fn wins(tab: BrowserTab) -> (Text, Text) {
  open_challenge(tab)
  record = tab.texts(css("dialog dd"))[0]
  tab.click("Cancel")
  (tab.texts(css("header small")).join(""), record)
}

fn cut_short(text: Str) -> Text { text[..text.size - 1] }

test "a save that has lost its last character starts afresh, and the page says which" {
  set_time_limit(120s)
  tab = open_office()
  expect notices(tab).is_empty()
  play(tab, ["Forward to Tea", "Forward to Ink"])
  start_duel(tab, :file(2), :junior)
  wait(2s)
  play(tab, [
    "Settle, back to Forms",
    "Forward to Bells",
    "Settle, back to Bells",
    "Forward to Keys",
  ])
  tab.reload()
  expect notices(tab).is_empty() and wins(tab) == ("1 of 16 won", "1")

  (key, notice, left) = each(
    ("career", awards_lost, ("0 of 16 won", "1")),
    ("duels", record_lost, ("1 of 16 won", "0")),
  )
  damaged = cut_short(tab.stored(:local, key) else panic("nothing is saved"))
  tab.store(:local, key, damaged, is_heard: false)
  tab.reload()
  expect notices(tab) == [notice] and wins(tab) == left
  expect tab.stored(:local, key) == damaged
}

// Each of these has one win.
table Save | text: Str | notice: Str {
  career   | `{"case":"window","lines":[1,2],"had_help":false,"awards":[["goose","pass"]],"set_aside":[]}` | awards_lost
  duels    | `{"in_hand":null,"is_showing":false,"record":[["junior",2]],"set_aside":[]}` | record_lost
}

fn keeps_a_win(save: Save, text: Str) -> Bool {
  match save {
    :career => read_saved(text)?.awards.is_empty() == false
    :duels => read_saved_duels(text)?.record.is_empty() == false
  }
}

fn open_with_wins() -> BrowserTab {
  tab = open_office()
  for save in Save.all { tab.store(:local, save.name, save.text) }
  tab
}

test "wherever a save is damaged, the page says so exactly if its wins are gone" {
  set_time_limit(120s)
  (save, damage) = (each(Save.all), each("cut", "dropped", "changed"))
  tab = open_with_wins()
  for at in 0..save.text.size {
    (head, tail) = (save.text[..at], save.text[at + 1..])
    text = match damage {
      "cut" => "{head}"
      "dropped" => "{head}{tail}"
      else => "{head}x{tail}"
    }

    tab.store(:local, save.name, text, is_heard: false)
    tab.reload()
    expect notices(tab) == if keeps_a_win(save, text) { [] } else { [save.notice] }
  }
}

test "however the page comes upon the damage, it says so exactly if the wins are gone" {
  set_time_limit(120s)
  save = each(Save.all)
  tab = open_with_wins()
  if save == :duels { start_duel(tab, :case(:window), :junior) }
  way = each("reload", "told", "move", "answer", "hint", "another game")
  if way == "answer" { tab.press("1") }

  // A tab that was frozen hears nothing, and only finds the damage as it saves.
  is_json = each(false, true)
  text = if is_json { "\{}" } else { cut_short(save.text) }
  tab.store(:local, save.name, text, is_heard: way == "told")
  match way {
    "reload" => tab.reload()
    "move" => tab.press("1")
    "hint" => tab.press("h")
    "another game" if save == :career => open_case(tab, "The Pencil")
    "another game" => start_duel(tab, :file(1), :junior)
    else => {}
  }

  wait(2s)
  if is_json or way == "reload" {
    expect wins(tab) == if save == :career { ("0 of 16 won", "1") } else { ("1 of 16 won", "0") }
    expect notices(tab) == [save.notice]
  } else {
    // A page that's open keeps what it has, in place of text that it can't read at all.
    expect wins(tab) == ("1 of 16 won", "1") and notices(tab).is_empty()
  }
}
