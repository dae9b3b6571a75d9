// Taking back, the hint, the plan, going back to a mistake, and starting again.
import test_tabs { css, role, wait }
import ../files
import ../opponents { Opponent }
import ./playing {
  Aid, choose, follow_hints, move_with_help, open_case, open_office, play, saved_career, slip,
  start_duel, status, store_case, win_file_2,
}

with test_tabs

test "taking back undoes your move and his answer, whether or not he has given it" {
  tab = open_office()
  play(tab, ["Refer to Haste", "Settle, back to Forms"])
  tab.click("Take back")
  expect slip(tab) == ["You refer to Haste", "He forwards to Forms"]
  choose(tab, "Settle, back to Forms")
  tab.click("Take back")
  wait(5s)
  expect slip(tab).size == 2 and tab.count(css(".spent")) == 2
  expect tab.texts(css(".seals strong")) == ["Returns to Forms"]
}

test "a hint marks the winning move, for this turn only" {
  tab = open_office()
  tab.click("Get a hint")
  expect tab.texts(css(".hinted strong")) == ["Forward to Tea"]
  play(tab, ["Forward to Tea"])
  expect tab.count(css(".hinted")) == 0
}

test "a hint says when no win can be forced, whether the game is lost or bound for the shelf" {
  warning = "The porter sighs. No win can be forced from here."
  tab = open_office()
  tab.click("Get a hint")
  expect tab.texts(css(".hinted strong")) == ["Forward to Tea"] and not tab.is_visible(warning)
  if each(true, false) {
    play(tab, ["Forward to Tea", "Forward to Bells"])
    expect status(tab) == "Your move, at Birds"
  } else {
    open_case(tab, "The Bench")
    play(tab, ["Refer to Keys"])
  }

  expect not tab.is_visible(warning)
  tab.click("Get a hint")
  expect tab.is_visible(warning) and tab.count(css(".hinted")) == 1
}

test "following the hints wins the hardest case, from six seals deep" {
  set_time_limit(120s)
  tab = open_office()
  open_case(tab, "The Abolition")
  var deepest = 0
  for _ in 0..11 {
    tab.click("Get a hint")
    tab.click(css(".hinted"))
    wait(2s)
    deepest = max(deepest, tab.count(css(".seals li")))
  }

  expect status(tab) == "Granted! The seal is yours."
  expect deepest == 6 and tab.is_visible("15 of 36 options left")
}

test "the hints win from Keys against each official" {
  set_time_limit(120s)
  tab = open_office()
  start_duel(tab, :file(2), each(Opponent.junior, :deputy, :secretary))
  wait(2s)
  _ = follow_hints(tab)
  expect status(tab) == "Granted! The seal is yours." and tab.texts(css(".verdict")) == ["Granted"]
  expect tab.texts(css("[aria-current=location] h2")) == ["Ministry of Keys"]
}

test "his plan has the rest of the game, numbered from where it stands" {
  tab = open_office()
  play(tab, ["Forward to Bells"])
  tab.click("Read his plan")
  expect tab.texts(css("dialog .entry"))
    == ["You refer to Bells", "He settles, back to Birds", "You forward to Keys"]
  expect tab.texts(css("dialog .count")) == ["3", "4", "5"]
  expect tab.has_text(css(".conclusion"), "It ends on his desk")
  tab.click("Reseal it")
  expect tab.count(css("dialog")) == 0
}

test "a plan that ends on the shelf says so" {
  tab = open_office()
  open_case(tab, "The Bench")
  play(tab, ["Refer to Keys"])
  expect slip(tab) == ["You refer to Keys", "He forwards to Forms"]
  tab.click("Read his plan")
  expect tab.texts(css(".conclusion"))
    == ["It ends on a shelf, and nobody gets the seal. He can live with that."]
}

test "the plan warns that a Junior or a Deputy may stray from it" {
  (opponent, warning) = each(
    (Opponent.junior, "The Junior looks only 2 moves ahead, and may stray from it."),
    (Opponent.deputy, "The Deputy looks only 6 moves ahead, and may stray from it."),
    (Opponent.secretary, ""),
  )

  tab = open_office()
  start_duel(tab, :file(2), opponent)
  wait(2s)
  tab.click("Read his plan")
  expect tab.texts(css(".caveat")).join("") == warning
  expect tab.texts(css("dialog .entry"))[0].starts_with("You ")
  expect tab.has_text(css(".conclusion"), "It ends on your desk")
}

test "a lost game names the move that lost it, and goes back there" {
  tab = open_office()
  play(tab, ["Forward to Tea", "Forward to Bells", "Forward to Keys"])
  expect tab.is_visible(
    "The win slipped away at move 3, when you chose “Forward to Bells” at Rain."
  )
  tab.click("Go back to move 3")
  expect status(tab) == "Your move, at Rain"
}

test "blame goes to the last move before which a win could be forced" {
  tab = open_office()
  start_duel(tab, :case(:window), :junior)
  play(tab, ["Refer to Ink", "Forward to Bells"])
  expect status(tab) == "Refused. The seal is his."
    and tab.is_visible(role(:img, "The Junior’s seal"))
  tab.click("Go back to move 3")
  play(tab, ["Forward to Haste", "Settle, back to Haste", "Forward to Ink"])
  expect slip(tab)[3] == "He refers to Birds" and slip(tab)[5] == "He forwards to Tea"
  expect tab.texts(css(".business > p")) == ["You won, with a little help."]
}

test "a loss from Keys is blamed on your own move, and going back there counts as help" {
  tab = open_office()
  start_duel(tab, :file(2), :secretary)
  wait(2s)
  play(tab, ["Settle, back to Forms", "Forward to Tea"])
  expect status(tab) == "Refused. The seal is his." and tab.texts(css(".verdict")) == ["Refused"]
  tab.click("Go back to move 4")
  play(tab, ["Forward to Bells", "Settle, back to Bells", "Forward to Keys"])
  expect tab.is_visible("You won, with a little help.")
}

test "a winner isn't told that the win slipped away, even if a saved game has him blunder" {
  tab = open_office()
  store_case(tab, :goose, [
    "Forward to Tea",
    "Forward to Rain",
    "Refer to Fog",
    "Settle, back to Rain",
  ])
  play(tab, ["Forward to Ink"])
  expect tab.texts(css(".business > p")) == ["You won with no help, which earns a distinction."]
}

test "going back to the slip counts as help, and a finished case can be played again for a distinction" {
  tab = open_office()
  play(tab, ["Forward to Tea", "Forward to Bells", "Forward to Keys"])
  tab.click("Go back to move 3")
  play(tab, ["Forward to Ink"])
  expect saved_career(tab).awards.get(:goose) == :pass
  open_case(tab, "The Goose")
  expect status(tab) == "Your move, at Forms"
  play(tab, ["Forward to Tea", "Forward to Ink"])
  expect saved_career(tab).awards.get(:goose) == :distinction
}

test "going back to your first move at Keys keeps his opening, and forgives a hint" {
  set_time_limit(120s)
  tab = open_office()

  // In this file, the first choice throws the win away at once.
  start_duel(tab, :file(12), :secretary)
  wait(2s)
  opening = slip(tab)
  tab.click("Get a hint")
  while tab.count(css(".choice")) > 0 {
    tab.press("1")
    wait(2s)
  }

  tab.click("Go back to move 2")
  expect opening.size == 1 and slip(tab) == opening and tab.is_disabled("Start again")
}

test "starting again forgives the help that was had" {
  tab = open_office()
  tab.click("Get a hint")
  tab.click("Start again")
  expect tab.count(css(".hinted")) == 0
  play(tab, ["Forward to Tea", "Forward to Ink"])
  expect tab.is_visible("You won with no help, which earns a distinction.")
}

test "Start again can be pressed whenever there's help to forgive, even before a move" {
  tab = open_office()
  if each(none, some(1), some(2)) is some(number) {
    start_duel(tab, :file(files.FileNumber(number)), :junior)
    wait(2s)
  }

  expect tab.is_disabled("Start again")
  tab.click("Get a hint")
  tab.click("Start again")
  wait(2s)
  expect tab.is_disabled("Start again") and tab.count(css(".hinted")) == 0
}

test "after a move in a case, with or without help, Start again begins a run that earns a distinction" {
  tab = open_office()
  move_with_help(tab, "Forward to Tea", each(Aid.all), is_early: true)
  expect slip(tab) == ["You forward to Tea", "He forwards to Rain"]
  tab.click("Start again")
  if each(false, true) { tab.reload() }
  expect slip(tab).is_empty()
  play(tab, ["Forward to Tea", "Forward to Ink"])
  expect tab.is_visible("You won with no help, which earns a distinction.")
  expect saved_career(tab).awards.get(:goose) == :distinction
}

test "after a move in a duel, with or without help, Start again begins a run that goes on the record" {
  set_time_limit(120s)
  tab = open_office()
  start_duel(tab, :file(2), :junior)
  wait(2s)
  move_with_help(tab, "Settle, back to Forms", each(Aid.all), is_early: true)
  expect slip(tab).size == 3
  tab.click("Start again")
  expect slip(tab).is_empty()
  wait(2s)
  expect slip(tab) == ["He refers to Bells"]
  win_file_2(tab)
  expect tab.is_visible("You won with no help.") and tab.texts(css(".turn dd")) == ["1", "0", "0"]
}
