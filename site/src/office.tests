// The proofs stop at the controls, so these check that each one is joined to the right step.
import json
import test_tabs { css, role, wait }
import ./bout { Terms }
import ./duels { Duels }
import ./page_tests/playing {
  choose, open_case, open_office, play, saved_career, slip, start_duel, status,
}

with test_tabs

test "a second tab's move rubs out the pencil, and none of the sketch is inked" {
  (first, second) = (open_office(), open_office())
  second.click("Think ahead in pencil")
  play(second, ["Forward to Tea", "Forward to Ink"])
  play(first, ["Refer to Haste"])
  expect slip(second) == ["You refer to Haste", "He forwards to Forms"]
  expect second.is_visible("Think ahead in pencil") and second.is_visible("0 of 16 won")
}

test "a tab that hasn't yet heard of an award doesn't save over it" {
  tab = open_office()
  play(tab, ["Forward to Tea"])

  // The other tab has won, and is back at the same position, so only the award differs.
  elsewhere = json.merged(json.encode(saved_career(tab)), `{"awards": [["goose", "distinction"]]}`)
  tab.store(:local, "career", elsewhere, is_heard: false)
  tab.click(each("Start again", "Take back", "Get a hint"))
  expect saved_career(tab).awards.get(:goose) == :distinction
}

test "help is remembered after a reload, and when the case is picked from the cabinet again" {
  tab = open_office()
  tab.press("h")
  expect tab.count(css(".hinted")) == 1
  tab.reload()
  open_case(tab, "The Goose")
  play(tab, ["Forward to Tea", "Forward to Ink"])
  expect tab.is_visible("You won, with a little help.")
  expect saved_career(tab).awards.get(:goose) == :pass
}

test "a game carries on beside an award that can't be read, and his answer doesn't drop that" {
  tab = open_office()
  tab.store(:local, "career", `{"lines": [1], "awards": [["seventeenth", "pass"]]}`)
  wait(2s)
  play(tab, ["Forward to Ink"])
  expect status(tab) == "Granted! The seal is yours." and tab.is_visible("1 of 16 won")
  expect (tab.stored(:local, "career") else "").contains(`["seventeenth","pass"]`)
}

test "a save from before duels keeps its game and awards, even beside a duel that can't be read" {
  tab = open_office()
  old_save =
    `{"case":"window","lines":[1,2],"had_help":false,"awards":[["goose","pass"]],"set_aside":[]}`
  tab.store(:local, "career", old_save)
  if each(none, some("not a duel"), some(`{"in_hand":7,"is_showing":true}`)) is some(text) {
    tab.store(:local, "duels", text)
  }

  tab.reload()
  expect slip(tab) == ["You forward to Haste", "He refers to Birds"]
    and tab.is_visible("1 of 16 won")
  expect tab.count(role(:tab)) == 0
  start_duel(tab, :file(1), :junior)
  expect tab.count(role(:tab)) == 2 and tab.stored(:local, "career") == old_save
}

test "with two tabs on a duel, he opens just once, and one tab's move puts away the other's hint" {
  (first, second) = (open_office(), open_office())
  start_duel(first, :file(2), :deputy)
  wait(5s)
  expect slip(first).size == 1 and slip(second) == slip(first)
  second.click("Get a hint")
  first.press("1")
  expect slip(second).size == 2 and second.count(css(".hinted")) == 0
}

test "a move meant for one duel isn't made in another that a second tab has started" {
  tab = open_office()
  start_duel(tab, :case(:goose), :junior)
  var elsewhere = Duels()
  elsewhere.start(Terms { papers: :file(1), opponent: :junior })
  tab.store(:local, "duels", json.encode(elsewhere), is_heard: false)
  choose(tab, "Forward to Tea")
  expect tab.texts(css(".petition h2")) == ["File 1"] and slip(tab).is_empty()
}

test "he still answers if another tab has added to the record while he was thinking" {
  tab = open_office()
  start_duel(tab, :file(2), :junior)
  text = tab.stored(:local, "duels") else panic("nothing is saved")
  elsewhere = json.merged(text, `{"record": [["deputy", 7]]}`)
  tab.store(:local, "duels", elsewhere, is_heard: false)
  wait(5s)
  expect slip(tab).size == 1
  expect (tab.stored(:local, "duels") else "").contains(`["deputy",7]`)
}

test "the career and the duels are saved in just the form that earlier versions read" {
  tab = open_office()
  play(tab, ["Forward to Tea", "Forward to Ink"])
  tab.click("Take back")
  start_duel(tab, :file(2), :junior)
  wait(2s)
  tab.click("Get a hint")
  expect tab.stored(:local, "career")
    == `{"case":"goose","lines":[1,1],"had_help":true,"awards":[["goose","distinction"]],"set_aside":[]}`
  expect tab.stored(:local, "duels")
    == `{"in_hand":{"terms":{"papers":{"file":2},"opponent":"junior"},"lines":[2],"had_help":true},"is_showing":true,"record":[],"set_aside":[]}`
}
