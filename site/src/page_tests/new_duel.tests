// The form that starts a duel.
import test_tabs { BrowserTab, css, role, wait }
import ./playing { open_challenge, open_office, play, slip, start_duel }

with test_tabs

test "a file that doesn't exist is refused with a message, and the duel is as it was" {
  tab = open_office()
  start_duel(tab, :case(:goose), :deputy)
  play(tab, ["Forward to Tea"])
  saved = tab.stored(:local, "duels")
  open_challenge(tab)
  for number in ["0", "201", "1.5", "", "-3", "two"] {
    tab.type("File number", number)
    expect tab.count(role(:alert)) == 0
    tab.click("Start the duel")
    expect tab.texts(css(".refusal"))
      == ["There’s no such file. Ask for a whole number from 1 to 200."]
  }

  tab.click("Cancel")
  expect tab.stored(:local, "duels") == saved
  expect slip(tab) == ["You forward to Tea", "He forwards to Rain"]
}

test "the first and last files open, and a new duel replaces the old" {
  tab = open_office()
  start_duel(tab, :file(200), :deputy)
  wait(2s)
  expect tab.texts(css(".petition h2, .opponent h2")) == ["File 200", "The Deputy"]
  start_duel(tab, :file(1), :secretary)
  expect tab.texts(css(".petition h2, .opponent h2")) == ["File 1", "The Secretary"]
  expect slip(tab).is_empty() and tab.texts(role(:tab)) == ["Case: The Goose", "Duel: File 1"]
}

// The opponent, the papers and the file number that New duel opens with.
fn first_offer(tab: BrowserTab) -> (Text, Text, Text) {
  open_challenge(tab)
  opponent = tab.texts(css(".candidate:has(:checked) strong")).join("")
  offer = (opponent, tab.texts(css("option:checked")).join(""), tab.value("File number"))
  tab.click("Cancel")
  offer
}

test "New duel opens with the last duel's opponent, and with its file if it had one" {
  tab = open_office()
  expect first_offer(tab) == ("The Junior", "A fresh file", "1")
  start_duel(tab, :file(7), :deputy)
  tab.reload()
  expect first_offer(tab) == ("The Deputy", "A fresh file", "7")
  start_duel(tab, :case(:window), :friend)
  expect first_offer(tab) == ("A friend", "A fresh file", "1")
}
