// Inking a sketch in.
import test_tabs { BrowserTab, css, wait }
import ../games { abolition_win, file_2_win, goose_win }
import ./playing {
  choose, key_for, open_cabinet, open_case, open_office, pencil, play, slip, start_duel, status,
  store_case,
}

with test_tabs

fn is_all_in_ink(tab: BrowserTab) -> Bool {
  tab.is_visible("Think ahead in pencil") and tab.count(css(".penciled")) == 0
}

const inking_note = "The inking stopped where you penciled a move that he wouldn’t make."

test "a penciled win counts for nothing until it's inked in, and then at once" {
  tab = open_office()
  pencil(tab, goose_win)
  expect tab.is_visible("0 of 16 won") and tab.stored(:local, "career") is none
  expect tab.count(css(".penciled")) == 3
  tab.click("Ink it in")
  for _ in 0..2 {
    expect tab.texts(css(".verdict")) == ["Granted"] and tab.is_visible("1 of 16 won")
    expect tab.is_visible("You won with no help, which earns a distinction.")
    expect tab.is_visible("Next case: The Window") and is_all_in_ink(tab)
    tab.reload()
  }
}

test "inking doesn't forgive a hint" {
  tab = open_office()
  tab.click("Get a hint")
  pencil(tab, goose_win)
  tab.press("i")
  expect tab.is_visible("You won, with a little help.")
  open_cabinet(tab)
  expect tab.texts(css(".award")) == ["Granted"]
}

test "inked moves follow those already made, are saved, and are taken back like any others" {
  tab = open_office()
  open_case(tab, "The Window")
  play(tab, ["Forward to Haste"])
  pencil(tab, ["Settle, back to Haste", "Forward to Tea"])
  tab.click("Ink it in")
  moves: List<Text> = [
    "You forward to Haste",
    "He refers to Birds",
    "You settle, back to Haste",
    "He forwards to Tea",
  ]
  for _ in 0..2 {
    expect slip(tab) == moves and is_all_in_ink(tab) and status(tab) == "Your move, at Tea"
    tab.reload()
  }

  tab.click("Take back")
  expect slip(tab) == moves[..2]
}

test "if inking leaves him to move, he answers after his usual pause" {
  tab = open_office()
  pencil(tab, ["Forward to Tea"])
  wait(5s)
  tab.click("Ink it in")
  wait(1300ms)
  expect slip(tab) == ["You forward to Tea"] and status(tab) == "The Secretary’s move, at Tea"
  expect not tab.is_visible(inking_note)
  wait(200ms)
  expect slip(tab) == ["You forward to Tea", "He forwards to Rain"]
}

test "inking stops at a move that he wouldn't make, and says so until the player goes on" {
  tab = open_office()
  pencil(tab, ["Forward to Tea", "Forward to Ink"])

  // Nothing gives his choice away beforehand.
  expect not tab.is_disabled("Ink it in") and not tab.is_visible(inking_note)
  tab.click("Ink it in")
  expect slip(tab) == ["You forward to Tea"] and is_all_in_ink(tab) and tab.is_visible(inking_note)
  wait(2s)
  expect slip(tab) == ["You forward to Tea", "He forwards to Rain"] and tab.is_visible(inking_note)
  expect tab.is_visible("0 of 16 won")
  match each("move", "take back", "second tab") {
    "move" => choose(tab, "Forward to Ink")
    "take back" => tab.click("Take back")
    else => open_case(open_office(), "The Window")
  }

  expect not tab.is_visible(inking_note)
}

test "a file that's won by inking goes on the record, and leaves the case in hand alone" {
  tab = open_office()
  play(tab, ["Forward to Tea"])
  career = tab.stored(:local, "career")
  start_duel(tab, :file(2), :junior)
  wait(2s)
  expect slip(tab) == ["He refers to Bells"]
  pencil(tab, file_2_win[1..])
  tab.click("Ink it in")
  expect slip(tab).size == 8 and tab.is_visible("You won with no help.")
  expect tab.texts(css(".turn dd")) == ["1", "0", "0"] and tab.is_visible("Next duel: File 3")
  expect tab.stored(:local, "career") == career
}

test "a loss that's inked in is blamed as usual, and the player can go back" {
  tab = open_office()
  start_duel(tab, :case(:window), :junior)
  pencil(tab, ["Refer to Ink", "Settle, back to Forms", "Forward to Bells", "Forward to Keys"])
  tab.click("Ink it in")
  expect tab.texts(css(".verdict")) == ["Refused"]
  tab.click("Go back to move 3")
  expect slip(tab) == ["You refer to Ink", "He settles, back to Forms"]
}

test "friends ink in both desks' moves, and take them back one at a time" {
  tab = open_office()
  start_duel(tab, :case(:goose), :friend)
  pencil(tab, ["Forward to Tea", "Forward to Ink"])
  tab.click("Ink it in")
  expect status(tab) == "Granted! Ink has won."
  tab.click("Take back")
  expect status(tab) == "Keys to move, at Tea"
}

test "the button and its key work only in pencil, once a move is sketched" {
  tab = open_office()
  if each(false, true) { play(tab, ["Refer to Haste"]) }
  pencil_down = tab.screen()
  tab.press("i")
  expect not tab.is_visible("Ink it in") and tab.screen() == pencil_down

  pencil(tab, [])
  tab.press("i")
  expect tab.is_disabled("Ink it in") and tab.is_visible("Rub out the pencil")
  tab.press("1")
  expect not tab.is_disabled("Ink it in")
  tab.click("Take back")
  expect tab.is_disabled("Ink it in")
}

test "the hardest case can be penciled from end to end and inked in, with the sound on" {
  set_time_limit(120s)
  tab = open_office()
  tab.click("Unmute")
  open_case(tab, "The Abolition")
  pencil(tab, [])
  for move in abolition_win { tab.press(key_for(tab, move)) }
  tab.press("i")
  expect slip(tab).size == 21 and is_all_in_ink(tab)
  expect tab.is_visible("You won with no help, which earns a distinction.")
}

test "a sketch isn't inked over a move that a second tab has just made" {
  tab = open_office()
  pencil(tab, goose_win)
  store_case(tab, :goose, ["Refer to Haste"], is_heard: false)
  tab.click("Ink it in")
  expect slip(tab) == ["You refer to Haste"] and is_all_in_ink(tab)
  expect tab.is_visible("0 of 16 won")
}

test "How to play explains the button, and lists its key" {
  tab = open_office()
  tab.click("How to play")
  expect tab.has_text(css("dialog"), "Ink it in plays the moves that you’ve penciled")
  expect tab.has_text(css("dialog .keys"), "Ink it in")
}
