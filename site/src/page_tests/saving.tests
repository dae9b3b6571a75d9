// What's saved, and what comes back after a reload.
import test_tabs { css, role, wait }
import ./playing {
  choose, open_cabinet, open_case, open_office, play, saved_career, slip, start_duel, status,
}

with test_tabs

test "the career and the duels are saved in just the form that earlier versions read" {
  tab = open_office()
  play(tab, ["Forward to Tea", "Forward to Ink"])
  tab.click("Take back")
  start_duel(tab, :file(2), :junior)
  wait(2s)
  tab.click("Get a hint")
  expect tab.stored(:local, "career")
    == `{"case":"goose","lines":[1,1],"had_help":true,"awards":[["goose","distinction"]],"set_aside":[]}`
  expect tab.stored(:local, "duels")
    == `{"in_hand":{"terms":{"papers":{"file":2},"opponent":"junior"},"lines":[2],"had_help":true},"is_showing":true,"record":[],"set_aside":[]}`
}

test "a game survives a reload in his turn, and being picked from the cabinet again" {
  tab = open_office()
  choose(tab, "Forward to Tea")
  tab.reload()
  wait(2s)
  open_case(tab, "The Goose")
  expect status(tab) == "Your move, at Rain"
}

test "help is remembered after a reload, and when the case is picked from the cabinet again" {
  tab = open_office()
  tab.press("h")
  expect tab.count(css(".hinted")) == 1
  tab.reload()
  open_case(tab, "The Goose")
  play(tab, ["Forward to Tea", "Forward to Ink"])
  expect tab.is_visible("You won, with a little help.")
  expect saved_career(tab).awards.get(:goose) == :pass
}

test "a save from before duels keeps its game and awards, even beside a duel that can't be read" {
  tab = open_office()
  old_save =
    `{"case":"window","lines":[1,2],"had_help":false,"awards":[["goose","pass"]],"set_aside":[]}`
  tab.store(:local, "career", old_save)
  if each(none, some("not a duel"), some(`{"in_hand":7,"is_showing":true}`)) is some(text) {
    tab.store(:local, "duels", text)
  }

  tab.reload()
  expect slip(tab) == ["You forward to Haste", "He refers to Birds"]
    and tab.is_visible("1 of 16 won")
  expect tab.count(role(:tab)) == 0
  start_duel(tab, :file(1), :junior)
  expect tab.count(role(:tab)) == 2 and tab.stored(:local, "career") == old_save
}

test "a saved game that breaks the rules is kept only as far as it obeys them" {
  tab = open_office()

  // It goes to Tea and then to Rain, where there's nothing to settle.
  tab.store(:local, "career", `{"case": "goose", "lines": [1, 1, 3, 0]}`)
  expect status(tab) == "Your move, at Rain"
  tab.store(:local, "career", "not a career")
  tab.reload()
  play(tab, ["Forward to Tea", "Forward to Ink"])
  expect status(tab) == "Granted! The seal is yours."
}

test "an award for a case that this version hasn't got doesn't cost the player the others" {
  tab = open_office()
  awards = `[["goose", "distinction"], ["seventeenth", "pass"], ["window", "pass"]]`
  tab.store(:local, "career", `{"case": "seventeenth", "lines": [1], "awards": ` + awards + "}")
  wait(2s)
  expect tab.is_visible("2 of 16 won") and tab.is_visible("36 of 36 options left")
  play(tab, ["Forward to Tea"])
  tab.reload()
  open_cabinet(tab)
  expect tab.texts(css(".award")) == ["Distinction", "Granted"]
  expect (tab.stored(:local, "career") else "").contains(`["seventeenth","pass"]`)
}

test "a game carries on beside an award that can't be read, and his answer doesn't drop that" {
  tab = open_office()

  // The petition has been forwarded to Tea.
  tab.store(:local, "career", `{"lines": [1], "awards": [["seventeenth", "pass"]]}`)
  wait(2s)
  play(tab, ["Forward to Ink"])
  expect status(tab) == "Granted! The seal is yours." and tab.is_visible("1 of 16 won")
  expect (tab.stored(:local, "career") else "").contains(`["seventeenth","pass"]`)
}

test "the game can be played when nothing can be saved" {
  tab = open_office()
  tab.set_storage_full(true)
  play(tab, ["Forward to Tea", "Forward to Ink"])
  expect status(tab) == "Granted! The seal is yours."
}
