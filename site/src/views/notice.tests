import test_tabs { BrowserTab, css, role, wait }
import ../playing { open_challenge, open_office, play, start_duel }

with test_tabs

const awards_lost = "Your awards couldn’t be read, and have started afresh."
const record_lost = "Your record of duels couldn’t be read, and has started afresh."

fn notices(tab: BrowserTab) -> List<Text> { tab.texts(css("[role=alert] p")) }

// The cases that have been won, and the files on the Junior's record.
fn wins(tab: BrowserTab) -> (Text, Text) {
  open_challenge(tab)
  record = tab.texts(css("dialog dd"))[0]
  tab.click("Cancel")
  (tab.texts(css("header small")).join(""), record)
}

fn cut_short(text: Str) -> Text { text[..text.size - 1] }

test "a save that has lost its last character starts afresh, and the page says which" {
  set_time_limit(120s)
  tab = open_office()
  expect notices(tab).is_empty()
  play(tab, ["Forward to Tea", "Forward to Ink"])
  start_duel(tab, :file(2), :junior)
  wait(2s)
  play(tab, [
    "Settle, back to Forms",
    "Forward to Bells",
    "Settle, back to Bells",
    "Forward to Keys",
  ])
  tab.reload()
  expect notices(tab).is_empty() and wins(tab) == ("1 of 16 won", "1")

  (key, notice, left) = each(
    ("career", awards_lost, ("0 of 16 won", "1")),
    ("duels", record_lost, ("1 of 16 won", "0")),
  )
  damaged = cut_short(tab.stored(:local, key) else panic("nothing is saved"))
  tab.store(:local, key, damaged, is_heard: false)
  tab.reload()
  expect notices(tab) == [notice] and wins(tab) == left
  expect tab.stored(:local, key) == damaged
}
