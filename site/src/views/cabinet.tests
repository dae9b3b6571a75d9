import test_tabs { BrowserTab, css, role, wait }
import ../page_tests/playing { open_cabinet, open_case, open_office, play, slip, start_duel }

with test_tabs

fn title(tab: BrowserTab) -> Text { tab.texts(css(".petition h2")).join("") }

test "Space scrolls Case files, and neither it nor Enter costs a game" {
  set_time_limit(120s)
  is_duel = each(false, true)
  tab = open_office()
  tab.set_reduced_motion(true)
  tab.resize(1366, 650)
  open_case(tab, "The Window")
  play(tab, ["Forward to Haste"])
  if is_duel { start_duel(tab, :file(1), :junior) }

  open_cabinet(tab)
  top = tab.bounding_box(css("dialog h2")).y
  tab.press("space")
  wait(1s)
  expect tab.count(css("dialog")) == 1 and tab.bounding_box(css("dialog h2")).y < top
  tab.press("enter")
  tab.click("Close")

  for _ in 0..2 {
    expect title(tab) == if is_duel { "File 1" } else { "The Window" }
    tab.reload()
  }

  if is_duel { tab.click(role(:tab, "Case: The Window")) }
  expect slip(tab) == ["You forward to Haste", "He refers to Birds"]
}

test "a case can be picked with the keyboard alone" {
  set_time_limit(120s)
  tab = open_office()
  tab.press("tab")
  tab.press("enter")
  for case in ["The Goose", "The Window", "The Pencil"] {
    tab.press("tab")
    expect tab.texts(css(".folder:focus-visible strong")) == [case]
  }

  tab.press("enter")
  expect title(tab) == "The Pencil" and slip(tab).is_empty() and tab.count(css("dialog")) == 0
}
