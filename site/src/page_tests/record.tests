// The record of files won, and the file that's offered next.
import test_tabs { css, wait }
import ./playing { follow_hints, open_office, play, record, slip, start_duel }

with test_tabs

test "a file is recorded once, and only when it's won with no help" {
  set_time_limit(120s)
  tab = open_office()
  start_duel(tab, :file(2), :junior)
  wait(2s)
  moves = follow_hints(tab)
  expect tab.is_visible("You won, with a little help.") and record(tab) == ["0", "0", "0"]
  expect not tab.is_visible("Next duel: File 3")

  for _ in 0..2 {
    tab.click("Start again")
    wait(2s)
    play(tab, moves)
    expect tab.texts(css(".turn dd")) == ["1", "0", "0"] and tab.is_visible("Next duel: File 3")
  }

  tab.click("Next duel: File 3")
  tab.reload()
  expect tab.texts(css(".petition h2, .opponent h2")) == ["File 3", "The Junior"]
  expect slip(tab).is_empty() and record(tab) == ["1", "0", "0"] and tab.is_visible("0 of 16 won")
}

test "a duel that's won on a case isn't recorded, and offers nothing next" {
  tab = open_office()
  start_duel(tab, :case(:goose), :junior)
  play(tab, ["Forward to Tea", "Forward to Ink"])
  expect tab.is_visible("You won with no help.") and tab.count(css(".business > .primary")) == 0
  expect record(tab) == ["0", "0", "0"]
}

test "the file that's offered goes round past those on his record, until there's none left" {
  set_time_limit(120s)
  tab = open_office()
  (won, offer) = each(
    (2, "Next duel: File 3"),
    (199, "Every file is on his record. He has asked for a transfer."),
  )

  wins = List.filled_by(won, i => "[\"deputy\",{i + 1}]").join(",")
  tab.store(:local, "duels", "\{\"in_hand\":\"unreadable\",\"record\":[{wins}]}")
  start_duel(tab, :file(200), :deputy)
  wait(2s)
  moves = follow_hints(tab)
  tab.click("Start again")
  wait(2s)
  play(tab, moves)
  expect tab.is_visible(offer) and record(tab) == ["0", "{won + 1}", "0"]
}
