import test_tabs { wait }
import ./page_tests/playing { open_office }

with test_tabs

test "holding any shortcut does no more than pressing it" {
  set_time_limit(120s)
  key = each(commands.map(command => command.keys))
  tab = open_office()

  // There are moves to take back here, and plenty still to make.
  tab.store(:local, "career", `{"case": "abolition", "lines": [1, 2, 1, 0]}`)
  if each(false, true) {
    tab.click("Think ahead in pencil")
    for _ in 0..2 { tab.press("2") }
  }

  tab.key_down(key)
  wait(2s)
  once = (tab.screen(), tab.stored(:local, "career"))
  tab.key_repeat(key)
  expect (tab.screen(), tab.stored(:local, "career")) == once
}
