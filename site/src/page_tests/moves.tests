// Playing a case to its end, and how the Secretary answers.
import test_tabs { css, open_tab, role, wait }
import ./playing { choose, open_case, open_office, play, slip, status }

with test_tabs

test "the first case is won in three moves, each of which wears out its option" {
  tab = open_office()
  choose(tab, "Forward to Tea")
  expect status(tab) == "The Secretary’s move, at Tea"
  expect tab.count(css(".choice")) == 0 and tab.count(css(".option:enabled")) == 0
  expect tab.texts(css(".pondered")) == ["Forward to Ink", "Forward to Rain"]
  wait(2s)
  expect status(tab) == "Your move, at Rain"
  expect tab.is_visible("It lands on your desk, and you win.")
  play(tab, ["Forward to Ink"])
  expect status(tab) == "Granted! The seal is yours."
  expect tab.texts(css(".verdict")) == ["Granted"]
  expect tab.is_visible(role(:img, "The Clerk’s seal"))
  expect tab.texts(css(".spent .words")) == ["Forward to Ink", "Forward to Tea", "Forward to Rain"]
}

test "an open option can be pressed on the board itself" {
  tab = open_office()
  expect tab.count(css(".option:enabled")) == 3
  tab.click(css("#forms .words", text: "Refer to Haste"))
  expect status(tab) == "The Secretary’s move, at Haste"
}

test "a double click makes one move" {
  tab = open_office()
  tab.double_click(css("#forms .words", text: "Forward to Tea"))
  wait(2s)
  expect slip(tab) == ["You forward to Tea", "He forwards to Rain"]
}

test "the Secretary punishes a mistake, and the case can be started again" {
  tab = open_office()
  play(tab, ["Forward to Bells"])
  expect tab.texts(css(".choice small"))[0] == "It lands on his desk, and he wins."
  play(tab, ["Forward to Keys"])
  expect status(tab) == "Refused. The seal is his."
  expect tab.texts(css(".verdict")) == ["Refused"]
  tab.click("Start again")
  expect status(tab) == "Your move, at Forms"
  expect tab.count(css(".spent, .verdict")) == 0
}

test "starting again while the Secretary deliberates cancels his move" {
  tab = open_office()
  choose(tab, "Forward to Tea")
  wait(1s)
  tab.click("Start again")
  wait(5s)
  expect status(tab) == "Your move, at Forms" and tab.count(css(".spent")) == 0
}

test "the Secretary counts down to his win, and frets when he's losing" {
  tab = open_office()
  expect tab.is_visible(role(:img, "He looks stern."))

  // The longest way from here is to refer to Bells, have that settled, and forward to Keys.
  play(tab, ["Forward to Bells"])
  expect tab.has_text(css("q"), "on my desk within 3 moves,")
    and tab.is_visible(role(:img, "He looks delighted."))
  play(tab, ["Refer to Bells"])
  expect tab.has_text(css("q"), "on my desk within 1 move,")

  tab.click("Start again")
  play(tab, ["Forward to Tea"])
  expect tab.has_text(css("q"), "a matter for Rain")
    and tab.is_visible(role(:img, "He looks worried."))
}

test "a petition that runs out of options is shelved, and nobody gets the seal" {
  tab = open_office()
  open_case(tab, "The Bench")
  play(tab, ["Refer to Keys"])
  expect tab.has_text(css("q"), "a very high shelf")
  play(tab, [
    "Forward to Rain",
    "Forward to Rain",
    "Forward to Tea",
    "Forward to Tea",
    "Refer to Ink",
    "Settle, back to Tea",
  ])
  expect status(tab) == "Shelved. No option at Rain applies."
  expect tab.texts(css(".verdict")) == ["Shelved"] and tab.count(css(".great")) == 0
  expect tab.is_visible("0 of 16 won") and tab.is_visible("Go back to move 1")
}

test "a game can be played with the sound on, and muting is remembered" {
  set_time_limit(120s)
  tab = open_tab("/")
  play(tab, ["Refer to Haste", "Settle, back to Forms"])
  tab.click("Start again")
  play(tab, ["Forward to Tea", "Forward to Ink"])
  expect status(tab) == "Granted! The seal is yours."
  tab.click("Mute")
  tab.reload()
  tab.click("Unmute")
  expect tab.is_visible("Mute")
}

test "after any jumble of clicks, one option is worn out for each move on the slip" {
  set_time_limit(120s)
  tab = open_office()
  for _ in 0..8 {
    tab.run_random_steps(10)
    tab.press("escape")
    expect tab.count(css(".spent")) == slip(tab).size
  }
}
