// What the board, the choices, the petition and the slip show.
import test_tabs { css }
import ./playing { choose, open_case, open_office, play, slip, status }

with test_tabs

test "the board prints each ministry's options, and marks those that apply with no seal" {
  tab = open_office()
  expect tab.count(css(".option")) == 36
  expect tab.texts(css("[aria-current=location] h2")) == ["Ministry of Forms"]
  expect tab.texts(css("#rain .words"))
    == ["Forward to Ink", "Forward to Bells", "Refer to Fog", "Settle"]
  expect tab.texts(css("#fog .applies .words")) == ["Forward to Forms", "Refer to Forms"]
  expect tab.texts(css("#ink .desk")) == ["Your desk"]
  expect tab.texts(css("#keys .desk")) == ["Secretary’s desk"]
}

test "an option's dots are the seals that it applies under" {
  tab = open_office()

  // Haste's first option is "forward forms -gb".
  dots = "#haste h2 + .option .conditions"
  expect tab.attribute(css(dots), "aria-label") == "under no seal, gold or blue"
  expect tab.count(css("{dots} .dot")) == 3
  expect tab.count(css("{dots} > :nth-child(1).top .bare")) == 1
  expect tab.count(css("{dots} > :nth-child(3) .wax-gold")) == 1
  expect tab.count(css("{dots} > :nth-child(4) .wax-blue")) == 1
}

test "an option's arrow points at the ministry that it names" {
  tab = open_office()

  // Forms forwards up to Bells, and Fog forwards down and right to Forms.
  expect (tab.attribute(css("#forms h2 + .option .sign"), "style") else "").contains(" -90deg")
  expect (tab.attribute(css("#fog h2 + .option .sign"), "style") else "").contains(" 45deg")
}

test "each choice says what it does to the seals, and what the Secretary can do next" {
  tab = open_office()
  expect tab.texts(css(".choice strong"))
    == ["Forward to Bells", "Forward to Tea", "Refer to Haste"]
  expect tab.texts(css(".choice small")) == [
    "He may then forward to Birds or refer to Birds.",
    "He may then forward to Ink or forward to Rain.",
    "Adds a gold seal. He may then forward to Forms or settle.",
  ]
}

test "a choice that leaves him one option says that he must take it" {
  tab = open_office()
  tab.click("Think ahead in pencil")
  play(tab, ["Forward to Bells", "Refer to Birds"])
  expect tab.is_visible("Leaves no seal on top. He must then forward to Birds.")
}

test "pointing at a choice shows its path, and the board under the seal that it would leave" {
  tab = open_office()
  tab.hover(css(".choice strong", text: "Refer to Haste"))
  expect tab.attribute(css(".dashes"), "d") == "M183 116Q269 136 283 216"
  expect tab.texts(css(".destination h2")) == ["Ministry of Haste"]
  expect tab.texts(css("#haste .applies .words")) == ["Forward to Forms", "Settle"]
  expect tab.is_visible("Nothing outstanding")

  tab.hover(css("h1"))
  expect tab.count(css(".arrow, .destination, .spent")) == 0
  expect tab.texts(css("#haste .applies .words")) == ["Forward to Forms", "Refer to Forms"]
}

test "the petition shows its seal, and the slip brackets each errand" {
  tab = open_office()
  expect tab.is_visible("Nothing outstanding")
  play(tab, ["Refer to Haste"])
  expect tab.is_visible("1 referral outstanding") and tab.is_visible("Top seal, in gold wax")
  expect tab.texts(css("#rain .applies .words")) == ["Forward to Bells", "Settle"]
  play(tab, ["Settle, back to Forms"])
  choose(tab, "Refer to Birds")
  expect tab.texts(css(".seals strong")) == ["Returns to Bells"]
  expect slip(tab) == [
    "You refer to Haste",
    "He forwards to Forms",
    "You settle, back to Forms",
    "He forwards to Bells",
    "You refer to Birds",
  ]

  expect tab.texts(css(".slip .count")) == ["1", "2", "3", "4", "5"]
  expect tab.count(css(".slip .wax-gold")) == 3 and tab.count(css(".slip .wax-blue")) == 1
  expect tab.texts(css(".opens .count")) == ["1", "5"] and tab.texts(css(".closes .count")) == ["3"]
  expect tab.is_visible("31 of 36 options left")
}

test "an errand inside an errand unwinds from the top, and his desk doesn't count meanwhile" {
  tab = open_office()
  open_case(tab, "The Pencil")
  expect tab.is_visible("Petition No. 3") and tab.is_visible("Perfect play wins it in 7 moves.")
  play(tab, ["Refer to Birds"])
  expect status(tab) == "Your move, at Keys"
  expect tab.has_text(css("q"), "On my desk, yes. But it doesn’t count")
  expect tab.texts(css(".seals strong")) == ["Returns to Birds", "Returns to Forms"]
  expect tab.texts(css(".seals small")) == ["Top seal, in blue wax"]
  expect tab.count(css(".token .wax-gold + .wax-blue")) == 1
  expect tab.is_visible("Leaves gold on top. He may then forward to Bells or forward to Tea.")
  play(tab, ["Settle, back to Birds"])
  expect tab.texts(css(".seals strong")) == ["Returns to Forms"]
  play(tab, ["Settle, back to Forms", "Forward to Ink"])
  expect status(tab) == "Granted! The seal is yours."
}

test "each ministry that's waiting shows its place in line" {
  tab = open_office()
  open_case(tab, "The Pencil")
  play(tab, ["Refer to Birds"])
  expect tab.texts(css("#birds .awaited span")) == ["1"]
  expect tab.texts(css("#forms .awaited span")) == ["2"]
  expect tab.count(css(".awaited span")) == 2
}
