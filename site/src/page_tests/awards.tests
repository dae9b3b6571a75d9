// Winning awards, and the cabinet that lists the cases.
import json
import test_tabs { css }
import ../cases { Case }
import ./playing { Aid, move_with_help, open_cabinet, open_office, play }

with test_tabs

test "a win is filed in the cabinet, with a distinction only if there was no help" {
  set_time_limit(120s)
  tab = open_office()
  aid = each(Aid.all)
  move_with_help(tab, "Forward to Tea", aid)
  play(tab, ["Forward to Ink"])
  tab.click("Next case: The Window")
  tab.reload()
  expect tab.is_visible("Petition No. 2") and tab.is_visible("1 of 16 won")
  open_cabinet(tab)
  expect tab.texts(css(".award")) == [if aid == :nothing { "Distinction" } else { "Granted" }]
}

test "winning the last case that's open closes them all, and no next case is offered" {
  tab = open_office()
  others = Case.all.filter(case => case != :goose).map(case => (case.name, "pass"))
  tab.store(:local, "career", json.fill(`{"awards": ?}`, others))
  expect tab.is_visible("15 of 16 won")
  play(tab, ["Forward to Tea", "Forward to Ink"])
  expect tab.is_visible("16 of 16 won") and tab.count(css(".business > button")) == 0
  expect tab.is_visible("Every case is closed. The ministries have nothing left to refer.")
}

test "the cabinet gives each case's number and length" {
  tab = open_office()
  open_cabinet(tab)
  labels = tab.texts(css(".folder small"))
  expect labels.size == 16 and labels[1] == "No. 2 · 5 moves" and labels[15] == "No. 16 · 21 moves"
}

test "each folder has its case's plea, whether or not it has been won" {
  tab = open_office()
  play(tab, ["Forward to Tea", "Forward to Ink"])
  open_cabinet(tab)
  pleas = tab.texts(css(".folder .plea"))
  expect pleas.size == 16 and pleas[0] == "to keep one (1) goose, for personal reasons"
  expect pleas[15] == "to abolish the practice of referring things to another ministry"
}
