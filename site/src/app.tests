import test_tabs { css, wait }
import ./page_tests/playing { choose, open_cabinet, open_case, open_office, play, slip, status }

with test_tabs

test "a game survives a reload in his turn, and being picked from the cabinet again" {
  tab = open_office()
  choose(tab, "Forward to Tea")
  tab.reload()
  wait(2s)
  open_case(tab, "The Goose")
  expect status(tab) == "Your move, at Rain"
}

test "with two tabs open, the Secretary still answers just once" {
  (first, second) = (open_office(), open_office())
  second.click("Get a hint")
  play(first, ["Forward to Tea"])
  for tab in [first, second] {
    expect slip(tab) == ["You forward to Tea", "He forwards to Rain"]
    expect tab.count(css(".hinted")) == 0
  }
}

test "a saved game that breaks the rules is kept only as far as it obeys them" {
  tab = open_office()
  tab.store(:local, "career", `{"case": "goose", "lines": [1, 1, 3, 0]}`)
  expect status(tab) == "Your move, at Rain"
  tab.store(:local, "career", "not a career")
  tab.reload()
  play(tab, ["Forward to Tea", "Forward to Ink"])
  expect status(tab) == "Granted! The seal is yours."
}

test "the game can be played when nothing can be saved" {
  tab = open_office()
  tab.set_storage_full(true)
  play(tab, ["Forward to Tea", "Forward to Ink"])
  expect status(tab) == "Granted! The seal is yours."
}

test "the keys play a game, and do nothing while it's his move" {
  tab = open_office()
  tab.press("2")
  for key in ["1", "p", "h"] { tab.press(key) }
  expect status(tab) == "The Secretary’s move, at Tea"
  wait(2s)
  for key in ["p", "3", "z", "z", "p", "1"] { tab.press(key) }
  expect tab.is_visible("You won with no help, which earns a distinction.")
}

test "no move is made from behind the rules" {
  tab = open_office()
  tab.click("How to play")
  tab.press("1")
  tab.click("Understood")
  expect status(tab) == "Your move, at Forms"
}

test "a move meant for one case isn't made in another that a second tab has opened" {
  tab = open_office()
  tab.store(:local, "career", `{"case": "pencil"}`, is_heard: false)
  choose(tab, "Forward to Tea")
  expect tab.is_visible("Petition No. 3") and tab.is_visible("36 of 36 options left")
}

test "help that was asked for in one case isn't given in another that a second tab has opened" {
  tab = open_office()
  tab.store(:local, "career", `{"case": "pencil"}`, is_heard: false)
  tab.click(each("Get a hint", "Read his plan"))
  expect tab.is_visible("Petition No. 3") and tab.count(css(".hinted, dialog")) == 0
}

test "his plan is resealed when a second tab starts a run that has had no help" {
  (first, second) = (open_office(), open_office())
  second.click("Read his plan")
  expect second.count(css("dialog .entry")) == 3
  open_case(first, "The Window")
  expect second.count(css("dialog")) == 0
}

test "an award for a case that this version hasn't got doesn't cost the player the others" {
  tab = open_office()
  awards = `[["goose", "distinction"], ["seventeenth", "pass"], ["window", "pass"]]`
  tab.store(:local, "career", `{"case": "seventeenth", "lines": [1], "awards": ` + awards + "}")
  wait(2s)
  expect tab.is_visible("2 of 16 won") and tab.is_visible("36 of 36 options left")
  play(tab, ["Forward to Tea"])
  tab.reload()
  open_cabinet(tab)
  expect tab.texts(css(".award")) == ["Distinction", "Granted"]
  expect (tab.stored(:local, "career") else "").contains(`["seventeenth","pass"]`)
}

test "a key that's still down when he has answered doesn't make your next move" {
  tab = open_office()
  tab.key_down("2")
  wait(2s)
  tab.key_repeat("2")
  tab.key_up("2")
  expect slip(tab) == ["You forward to Tea", "He forwards to Rain"]
}

test "every dialog opens at its heading, even on a phone that's on its side" {
  set_time_limit(120s)
  tab = open_office()
  tab.set_reduced_motion(true)
  tab.resize(740, 340)
  open_case(tab, "The Abolition")
  for opener in ["Case files", "New duel", "How to play", "Read his plan"] {
    tab.click(css("button", showing: opener))
    (frame, heading) = (tab.bounding_box(css("dialog")), tab.bounding_box(css("dialog h2")))
    expect frame.y <= heading.y and heading.y + heading.height <= frame.y + frame.height
    tab.press("escape")
  }
}
