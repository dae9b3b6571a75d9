// The same game in two of the browser's tabs.
import json
import test_tabs { css, wait }
import ../bout { Terms }
import ../duels { Duels }
import ./playing { choose, open_case, open_office, play, saved_career, slip, start_duel }

with test_tabs

test "with two tabs open, the Secretary still answers just once" {
  (first, second) = (open_office(), open_office())
  second.click("Get a hint")
  play(first, ["Forward to Tea"])
  for tab in [first, second] {
    expect slip(tab) == ["You forward to Tea", "He forwards to Rain"]
    expect tab.count(css(".hinted")) == 0
  }
}

test "with two tabs on a duel, he opens just once, and one tab's move puts away the other's hint" {
  (first, second) = (open_office(), open_office())
  start_duel(first, :file(2), :deputy)
  wait(5s)
  expect slip(first).size == 1 and slip(second) == slip(first)
  second.click("Get a hint")
  first.press("1")
  expect slip(second).size == 2 and second.count(css(".hinted")) == 0
}

test "a move meant for one case isn't made in another that a second tab has opened" {
  tab = open_office()
  tab.store(:local, "career", `{"case": "pencil"}`, is_heard: false)
  choose(tab, "Forward to Tea")
  expect tab.is_visible("Petition No. 3") and tab.is_visible("36 of 36 options left")
}

test "a move meant for one duel isn't made in another that a second tab has started" {
  tab = open_office()
  start_duel(tab, :case(:goose), :junior)
  var elsewhere = Duels()
  elsewhere.start(Terms { papers: :file(1), opponent: :junior })
  tab.store(:local, "duels", json.encode(elsewhere), is_heard: false)
  choose(tab, "Forward to Tea")
  expect tab.texts(css(".petition h2")) == ["File 1"] and slip(tab).is_empty()
}

test "help that was asked for in one case isn't given in another that a second tab has opened" {
  tab = open_office()
  tab.store(:local, "career", `{"case": "pencil"}`, is_heard: false)
  tab.click(each("Get a hint", "Read his plan"))
  expect tab.is_visible("Petition No. 3") and tab.count(css(".hinted, dialog")) == 0
}

test "his plan is resealed when a second tab starts a run that has had no help" {
  (first, second) = (open_office(), open_office())
  second.click("Read his plan")
  expect second.count(css("dialog .entry")) == 3
  open_case(first, "The Window")
  expect second.count(css("dialog")) == 0
}

test "a second tab's move rubs out the pencil, and none of the sketch is inked" {
  (first, second) = (open_office(), open_office())
  second.click("Think ahead in pencil")
  play(second, ["Forward to Tea", "Forward to Ink"])
  play(first, ["Refer to Haste"])
  expect slip(second) == ["You refer to Haste", "He forwards to Forms"]
  expect second.is_visible("Think ahead in pencil") and second.is_visible("0 of 16 won")
}

test "a tab that hasn't yet heard of an award doesn't save over it" {
  tab = open_office()
  play(tab, ["Forward to Tea"])

  // The other tab has won, and is back at the same position, so only the award differs.
  elsewhere = json.merged(json.encode(saved_career(tab)), `{"awards": [["goose", "distinction"]]}`)
  tab.store(:local, "career", elsewhere, is_heard: false)
  tab.click(each("Start again", "Take back", "Get a hint"))
  expect saved_career(tab).awards.get(:goose) == :distinction
}

test "he still answers if another tab has added to the record while he was thinking" {
  tab = open_office()
  start_duel(tab, :file(2), :junior)
  text = tab.stored(:local, "duels") else panic("nothing is saved")
  elsewhere = json.merged(text, `{"record": [["deputy", 7]]}`)
  tab.store(:local, "duels", elsewhere, is_heard: false)
  wait(5s)
  expect slip(tab).size == 1
  expect (tab.stored(:local, "duels") else "").contains(`["deputy",7]`)
}
