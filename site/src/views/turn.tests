// These check that the buttons under the choices stay where they are.
import test_tabs { BrowserTab, css, open_blank_tab, wait }
import ../playing { choose, open_case, play, slip, status }

with test_tabs

// A window that's narrower than a tablet's is a phone's, and has a touch screen.
fn open_window(width: Int, height: Int) -> BrowserTab {
  tab = open_blank_tab()
  if width < 700 { tab.add_touch_screen() }
  tab.store(:local, "muted", "true")
  tab.resize(width, height)
  tab.set_reduced_motion(true)
  tab.visit("/")
  tab
}

// Touches a point of the window, whatever is there.
fn tap_at(tab: BrowserTab, x: F64, y: F64) {
  page = tab.bounding_box(css("main"))
  tab.finger_down(css("main"), x - page.x, y - page.y)
  tab.finger_up()
}

test "on a phone, a second tap on a choice doesn't land on Start again" {
  set_time_limit(120s)
  tab = open_window(390, 844)
  open_case(tab, "The Abolition")
  play(tab, ["Forward to Tea"])
  place = tab.bounding_box("Start again")
  choice = tab.bounding_box(css(".choice", showing: "Refer to Forms"))
  for _ in 0..2 {
    tap_at(tab, choice.x + choice.width * 0.75, choice.y + choice.height / 2.0)
    wait(600ms)
    expect slip(tab) == ["You forward to Tea", "He refers to Haste", "You refer to Forms"]
    expect tab.bounding_box("Start again") == place
  }

  wait(1s)
  expect slip(tab)[3..] == ["He forwards to Fog"] and tab.bounding_box("Start again") == place
}

test "Take back can be pressed three times on one spot, from the end of a penciled win" {
  set_time_limit(120s)
  (width, height) = each((1280, 800), (390, 844))
  tab = open_window(width, height)
  open_case(tab, "The Pencil")
  tab.click("Think ahead in pencil")
  for move in [
    "Refer to Birds",
    "Refer to Keys",
    "Settle, back to Birds",
    "Forward to Bells",
    "Settle, back to Forms",
    "Forward to Rain",
    "Forward to Ink",
  ] {
    choose(tab, move)
  }

  tab.hover("Take back")
  for _ in 0..3 {
    tab.pointer_down()
    tab.pointer_up()
    wait(600ms)
  }

  expect tab.count(css(".penciled")) == 4 and status(tab) == "Your move, at Bells"
}
