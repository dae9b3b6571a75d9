// Duels against an official, and how they sit beside the case in hand.
import test_tabs { css, wait }
import ../opponents { Opponent }
import ./playing { choose, open_case, open_office, play, saved_career, slip, start_duel, status }

with test_tabs

test "the Junior hands back a win in The Goose, which earns no award" {
  tab = open_office()
  start_duel(tab, :case(:goose), :junior)
  expect tab.texts(css(".desk")) == ["Junior’s desk", "Your desk"]
  expect tab.texts(css(".opponent h2")) == ["The Junior"]
  choose(tab, "Refer to Haste")
  expect status(tab) == "The Junior’s move, at Haste"
  wait(2s)
  play(tab, ["Forward to Tea", "Forward to Ink"])
  expect slip(tab) == [
    "You refer to Haste",
    "He settles, back to Forms",
    "You forward to Tea",
    "He forwards to Rain",
    "You forward to Ink",
  ]

  expect status(tab) == "Granted! The seal is yours."
  expect tab.texts(css(".business > p")) == ["You won with no help."]
  expect tab.is_visible("0 of 16 won") and tab.stored(:local, "career") is none
}

test "in an even file your desk is at Keys, he opens, and that can't be taken back" {
  tab = open_office()
  start_duel(tab, :file(2), :junior)
  expect tab.texts(css("#keys .desk, #ink .desk")) == ["Your desk", "Junior’s desk"]
  expect tab.texts(css(".petition h2")) == ["File 2"]
  expect tab.is_visible("The undersigned humbly begs to borrow the town clock until Thursday.")
  expect tab.is_visible("Perfect play wins it in 8 moves.")
  expect status(tab) == "The Junior’s move, at Forms" and tab.count(css(".choice")) == 0
  wait(2s)
  opening = slip(tab)
  expect opening.size == 1 and opening[0].starts_with("He ") and tab.is_disabled("Take back")
  tab.press("z")
  expect slip(tab) == opening
  tab.press("1")
  wait(2s)
  expect slip(tab)[1].starts_with("You ")
  tab.click("Take back")
  expect slip(tab) == opening and tab.is_disabled("Take back")
}

test "a duel is kept beside the case in hand, and its help doesn't count against the case" {
  tab = open_office()
  open_case(tab, "The Window")
  play(tab, ["Forward to Haste"])
  start_duel(tab, :case(:goose), :deputy)
  tab.click("Read his plan")
  tab.click("Reseal it")
  play(tab, ["Forward to Tea"])
  tab.reload()
  expect slip(tab) == ["You forward to Tea", "He forwards to Rain"]

  tab.click("Case: The Window")
  tab.reload()
  expect slip(tab) == ["You forward to Haste", "He refers to Birds"]
  play(tab, ["Settle, back to Haste", "Forward to Ink"])
  expect saved_career(tab).awards.get(:window) == :distinction

  tab.click("Duel: The Goose")
  expect slip(tab) == ["You forward to Tea", "He forwards to Rain"]
  play(tab, ["Forward to Ink"])
  expect tab.is_visible("You won, with a little help.") and tab.is_visible("1 of 16 won")
}

test "nobody moves in the game that isn't showing, and switching rubs out a sketch" {
  tab = open_office()
  choose(tab, "Forward to Tea")
  start_duel(tab, :case(:goose), :junior)
  tab.click("Think ahead in pencil")
  play(tab, ["Refer to Haste"])
  expect saved_career(tab).in_hand.lines == [1]

  if each(true, false) { tab.click("Case: The Goose") } else { open_case(tab, "The Goose") }
  wait(2s)
  expect slip(tab) == ["You forward to Tea", "He forwards to Rain"]
  tab.click("Duel: The Goose")
  expect slip(tab).is_empty() and tab.is_visible("Think ahead in pencil")
}

test "How to play explains duels" {
  tab = open_office()
  tab.click("How to play")
  expect tab.has_text(css("dialog"), "The Junior looks 2 moves ahead and the Deputy 6,")
  expect tab.has_text(css("dialog"), "a fresh file from 1 to 200.")
}

test "after any jumble of clicks in a duel, the board agrees with the slip" {
  set_time_limit(120s)
  tab = open_office()
  start_duel(tab, :file(2), each(Opponent.junior, :friend))
  for _ in 0..3 {
    tab.run_random_steps(10)
    tab.press("escape")
    expect tab.count(css(".spent")) == slip(tab).size
  }
}
