import test_tabs { css, open_tab }

with test_tabs

test "the board prints each ministry's options, and marks those that apply with no seal" {
  tab = open_tab("/")
  expect tab.count(css(".option")) == 36
  expect tab.texts(css("[aria-current=location] h2")) == ["Ministry of Forms"]
  expect tab.texts(css("#rain .words"))
    == ["Forward to Ink", "Forward to Bells", "Refer to Fog", "Settle"]
  expect tab.texts(css("#fog .applies .words")) == ["Forward to Forms", "Refer to Forms"]
  expect tab.texts(css("#ink .desk")) == ["Your desk"]
  expect tab.texts(css("#keys .desk")) == ["Secretary’s desk"]
}

test "an option's dots are the seals that it applies under" {
  tab = open_tab("/")

  // Haste's first option is "forward forms -gb".
  dots = "#haste h2 + .option .conditions"
  expect tab.attribute(css(dots), "aria-label") == "under no seal, gold or blue"
  expect tab.count(css("{dots} .dot")) == 3
  expect tab.count(css("{dots} > :nth-child(1).top .bare")) == 1
  expect tab.count(css("{dots} > :nth-child(3) .wax-gold")) == 1
  expect tab.count(css("{dots} > :nth-child(4) .wax-blue")) == 1
}
