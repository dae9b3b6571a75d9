// How the page fits a window, and what may cover what.
import test_tabs { BrowserTab, css }
import ../games { abolition_pile }
import ./playing { open_case, open_challenge, open_office, pencil, play, start_duel, store_case }

with test_tabs

test "the page fits a phone, a tablet and a laptop, with the token on the right roof" {
  set_time_limit(120s)
  tab = open_office()
  tab.set_reduced_motion(true)
  open_case(tab, "The Pencil")
  play(tab, ["Refer to Birds"])
  for width in [360, 800, 1280] {
    tab.resize(width, 720)
    expect not tab.overflows_horizontally(css("html"))
    expect not tab.overflows_horizontally(css("#fog h2 + .option .words"))
    expect tab.bounding_box(css(".leaf")).overlaps(tab.bounding_box(css("#keys")))
  }
}

test "a duel, its tabs and its form fit a phone, a tablet and a laptop" {
  set_time_limit(120s)
  tab = open_office()
  tab.set_reduced_motion(true)

  // This case has the longest title.
  open_case(tab, "The Second Goose")
  start_duel(tab, :case(:gander), :deputy)
  for width in [320, 360, 800, 1280] {
    tab.resize(width, 720)
    expect not tab.overflows_horizontally(css("html"))
    expect not tab.overflows_horizontally(css(".trays"))
    open_challenge(tab)
    frame = tab.bounding_box(css("dialog"))
    expect frame.x >= 0.0 and frame.x + frame.width <= F64(width)
    expect not tab.overflows_horizontally(css("dialog"))
    tab.press("escape")
  }
}

test "the button is beside Rub out the pencil, on a phone, a tablet and a laptop" {
  set_time_limit(120s)
  tab = open_office()
  tab.set_reduced_motion(true)
  pencil(tab, ["Forward to Tea"])
  for width in [320, 360, 800, 1280] {
    tab.resize(width, 720)
    (rub, ink) = (tab.bounding_box("Rub out the pencil"), tab.bounding_box("Ink it in"))
    expect ink.y == rub.y and ink.x >= rub.x + rub.width
    expect not tab.overflows_horizontally(css("html"))
    expect not tab.overflows_horizontally(css(".turn footer"))
  }
}

test "a plan that's longer than the window opens at its first move" {
  set_time_limit(120s)
  tab = open_office()
  tab.resize(1280, 560)
  open_case(tab, "The Abolition")
  tab.click("Read his plan")
  expect tab.bounding_box(css("dialog li:first-child")).y > tab.bounding_box(css("dialog")).y
}

test "the stamp covers neither desk's label, on a phone or a laptop" {
  set_time_limit(120s)
  tab = open_office()
  tab.set_reduced_motion(true)
  play(tab, ["Forward to Bells", "Forward to Keys"])
  for width in [320, 360, 430, 800, 1280] {
    tab.resize(width, 720)
    stamp = tab.bounding_box(css(".verdict", text: "Refused"))
    expect not tab.bounding_boxes(css(".desk")).any(label => label.overlaps(stamp))
  }
}

fn seals_cover(tab: BrowserTab, target: Str) -> Bool {
  seals = tab.bounding_boxes(css(".token .stacked"))
  tab.bounding_boxes(target).any(box => seals.any(seal => seal.overlaps(box)))
}

test "eleven seals at Rain don't hide the dots at Fog" {
  set_time_limit(120s)
  tab = open_office()
  tab.set_reduced_motion(true)
  store_case(tab, :abolition, abolition_pile)
  expect tab.count(css(".token .stacked")) == 11
  expect not seals_cover(tab, css("#fog .dot"))
}

test "however many seals there are, and wherever, they cover no option" {
  set_time_limit(120s)
  tab = open_office()
  tab.set_reduced_motion(true)
  tab.resize(each(360, 1280), 720)
  for moves in 2..=abolition_pile.size {
    store_case(tab, :abolition, abolition_pile[..moves])
    expect not seals_cover(tab, css(".option"))
  }
}
