// The buttons under the choices stay where they are.
import random
import test_tabs { BoundingBox, BrowserTab, css, wait }
import ../files
import ../keys
import ../opponents
import ../games { abolition_win }
import ./playing { key_for, open_case, open_window, pencil, play, slip, start_duel, status }

with test_tabs

// Touches a point of the window, whatever is there.
fn tap_at(tab: BrowserTab, x: F64, y: F64) {
  page = tab.bounding_box(css("main"))
  tab.finger_down(css("main"), x - page.x, y - page.y)
  tab.finger_up()
}

test "on a phone, a second tap on a choice doesn't land on Start again" {
  set_time_limit(120s)
  tab = open_window(390, 844)
  open_case(tab, "The Abolition")
  play(tab, ["Forward to Tea"])

  // The third choice starts off at the very foot of the window.
  tab.scroll_by(css(".board"), 0.0, 200.0)
  wait(1s)
  place = tab.bounding_box("Start again")
  choice = tab.bounding_box(css(".choice", showing: "Refer to Forms"))
  for _ in 0..2 {
    tap_at(tab, choice.x + choice.width * 0.75, choice.y + choice.height / 2.0)
    wait(600ms)
    expect slip(tab) == ["You forward to Tea", "He refers to Haste", "You refer to Forms"]
    expect tab.bounding_box("Start again") == place
  }

  wait(1s)
  expect slip(tab)[3..] == ["He forwards to Fog"] and tab.bounding_box("Start again") == place
}

test "Take back can be pressed three times on one spot, from the end of a penciled win" {
  set_time_limit(120s)
  (width, height) = each((1280, 800), (390, 844))
  tab = open_window(width, height)
  open_case(tab, "The Pencil")
  pencil(tab, [
    "Refer to Birds",
    "Refer to Keys",
    "Settle, back to Birds",
    "Forward to Bells",
    "Settle, back to Forms",
    "Forward to Rain",
    "Forward to Ink",
  ])

  tab.hover("Take back")
  for _ in 0..3 {
    tab.pointer_down()
    tab.pointer_up()
    wait(600ms)
  }

  expect tab.count(css(".penciled")) == 4 and status(tab) == "Your move, at Bells"
}

// There's one at each end of each layout.
const windows: List<(Int, Int)> = [
  (320, 640),
  (390, 844),
  (699, 900),
  (800, 700),
  (1088, 650),
  (1280, 800),
  (1366, 650),
  (1920, 1080),
]

fn places(tab: BrowserTab) -> List<BoundingBox> { tab.bounding_boxes(css(".turn footer button")) }

// Presses a key, and gives an official time to answer. No button may move meanwhile, short of the
// real game's end, and every choice has to be in full view above them.
fn expect_steady(tab: BrowserTab, key: Str) {
  before = places(tab)
  tab.press(key)
  for pause in [400ms, 1200ms] {
    wait(pause)
    if tab.count(css(".verdict")) > 0 { return }
    expect places(tab) == before
  }

  if tab.count(css(".choice")) == 0 { return }
  expect tab.bounding_boxes(css(".choice")).all(choice => choice.y + choice.height < before[0].y)
}

test "whatever is played, hinted or taken back, in any window, the buttons keep their places" {
  set_time_limit(120s)
  (width, height) = each(windows)
  tab = open_window(width, height)
  var dice = random.new(u64(width))
  for opponent in [opponents.Opponent.secretary, :junior, :friend] {
    if opponent == :secretary {
      open_case(tab, if width % 2 == 0 { "The Abolition" } else { "The Goose" })
    } else {
      start_duel(tab, :file(files.FileNumber(dice.below(200) + 1)), opponent)
    }

    for _ in 0..2 {
      wait(2s)
      for _ in 0..8 {
        expect_steady(tab, ["1", "1", "2", "2", "3", "z", "h"][dice.below(7)])
        if tab.count(css(".verdict")) > 0 { tab.press("z") }
      }

      tab.press("p")
    }
  }
}

// The seals, the slip and the briefing change the page's length, and so how far it can scroll.
test "the buttons keep their places as the page grows and shrinks, wherever it's scrolled to" {
  set_time_limit(120s)
  (width, height) = each(windows)
  tab = open_window(width, height)
  open_case(tab, "The Abolition")
  tab.press("p")
  for is_growing in [true, false] {
    tab.scroll_by(css(".turn footer"), 0.0, 2000.0)
    wait(1s)
    for move in abolition_win[..8] {
      expect_steady(tab, if is_growing { key_for(tab, move) } else { "z" })
    }
  }
}
