// Thinking ahead in pencil, short of inking it in.
import test_tabs { css, role, wait }
import ./playing { choose, open_case, open_office, play, saved_career, slip, status }

with test_tabs

test "in pencil you move for both sides, he gives nothing away, and nothing counts" {
  tab = open_office()
  tab.click("Think ahead in pencil")
  play(tab, ["Forward to Tea"])
  expect status(tab) == "The Secretary’s move, at Tea"
  play(tab, ["Forward to Ink"])
  expect status(tab) == "That way, you would win."
  expect tab.texts(css(".penciled .entry")) == ["You forward to Tea", "He forwards to Ink"]
  expect tab.is_visible(role(:img, "He looks stern.")) and tab.is_disabled("Get a hint")
  expect tab.is_visible("0 of 16 won") and tab.count(css(".verdict")) == 0

  tab.click("Take back")
  expect status(tab) == "The Secretary’s move, at Tea"
  tab.click("Rub out the pencil")
  expect status(tab) == "Your move, at Forms" and tab.count(css(".spent")) == 0
  play(tab, ["Forward to Tea", "Forward to Ink"])
  expect tab.is_visible("You won with no help, which earns a distinction.")
}

test "in the middle of a game, neither his face nor his words say how a sketch would end" {
  tab = open_office()
  play(tab, ["Forward to Tea"])
  tab.click("Think ahead in pencil")
  for move in ["Forward to Bells", "Forward to Birds", "Forward to Keys"] {
    choose(tab, move)
    expect tab.texts(css("q")) == ["This is really more of a matter for Rain."]
    expect tab.is_visible(role(:img, "He looks worried."))
  }

  expect status(tab) == "That way, he would win."
}

test "the pencil can't take back a real move, and doesn't follow you to another case" {
  tab = open_office()
  play(tab, ["Forward to Tea"])
  tab.click("Think ahead in pencil")
  expect tab.is_disabled("Take back")
  choose(tab, "Refer to Fog")
  expect tab.texts(css(".penciled .count")) == ["3"]
  open_case(tab, "The Window")
  expect tab.is_visible("Think ahead in pencil") and tab.count(css(".spent")) == 0
}

test "starting again in pencil starts the sketch again, and leaves the real game alone" {
  tab = open_office()
  play(tab, ["Forward to Tea"])
  saved = tab.stored(:local, "career")
  tab.click("Think ahead in pencil")
  play(tab, ["Refer to Fog", "Forward to Forms"])
  tab.click("Start again")
  expect tab.stored(:local, "career") == saved
  expect slip(tab) == ["You forward to Tea", "He forwards to Rain"]
  expect tab.is_visible("Rub out the pencil") and tab.is_disabled("Start again")
}

test "a game that's over only in pencil carries on when it's picked from the cabinet" {
  tab = open_office()
  play(tab, ["Forward to Tea"])
  saved = tab.stored(:local, "career")
  tab.click("Think ahead in pencil")
  choose(tab, "Forward to Ink")
  open_case(tab, "The Goose")
  expect tab.stored(:local, "career") == saved
  tab.click("Rub out the pencil")
  expect status(tab) == "Your move, at Rain"
}

test "however a sketch ends, each control does the same to what's saved" {
  set_time_limit(120s)
  tab = open_office()
  play(tab, ["Forward to Tea"])
  tab.click("Think ahead in pencil")
  match each("unfinished", "won", "lost") {
    "won" => choose(tab, "Forward to Ink")
    "lost" => play(tab, ["Forward to Bells", "Forward to Birds", "Forward to Keys"])
    else => play(tab, ["Refer to Fog"])
  }

  // There's no verdict, no move to go back to, no next case and no help.
  expect tab.count(css(".verdict, .great, .business > .primary")) == 0
  expect tab.is_disabled("Get a hint") and tab.is_disabled("Read his plan")

  control = each("keys", "reload", "The Goose", "The Window", "Rub out the pencil", "Start again")
  match control {
    "keys" => for key in ["h", "1", "z", "z", "z", "z"] { tab.press(key) }
    "reload" => tab.reload()
    "The Goose" | "The Window" => open_case(tab, control)
    else => tab.click(control)
  }

  wait(2s)
  kept = saved_career(tab)
  expect kept.case() == if control == "The Window" { :window } else { :goose }
  expect kept.in_hand.lines == if control == "The Window" { [] } else { [1, 1] }
  expect not kept.in_hand.had_help and kept.awards.is_empty()
}
