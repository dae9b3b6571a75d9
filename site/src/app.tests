import test_tabs { css, wait }
import ./page_tests/playing { open_case, open_office, slip, status }

with test_tabs

test "the keys play a game, and do nothing while it's his move" {
  tab = open_office()
  tab.press("2")
  for key in ["1", "p", "h"] { tab.press(key) }
  expect status(tab) == "The Secretary’s move, at Tea"
  wait(2s)
  for key in ["p", "3", "z", "z", "p", "1"] { tab.press(key) }
  expect tab.is_visible("You won with no help, which earns a distinction.")
}

test "no move is made from behind the rules" {
  tab = open_office()
  tab.click("How to play")
  tab.press("1")
  tab.click("Understood")
  expect status(tab) == "Your move, at Forms"
}

test "a key that's still down when he has answered doesn't make your next move" {
  tab = open_office()
  tab.key_down("2")
  wait(2s)
  tab.key_repeat("2")
  tab.key_up("2")
  expect slip(tab) == ["You forward to Tea", "He forwards to Rain"]
}

test "every dialog opens at its heading, even on a phone that's on its side" {
  set_time_limit(120s)
  tab = open_office()
  tab.set_reduced_motion(true)
  tab.resize(740, 340)
  open_case(tab, "The Abolition")
  for opener in ["Case files", "New duel", "How to play", "Read his plan"] {
    tab.click(css("button", showing: opener))
    (frame, heading) = (tab.bounding_box(css("dialog")), tab.bounding_box(css("dialog h2")))
    expect frame.y <= heading.y and heading.y + heading.height <= frame.y + frame.height
    tab.press("escape")
  }
}
