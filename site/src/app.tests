import json
import test_tabs { BrowserTab, css, open_tab, role, wait }
import ./cases { Case }
import ./playing {
  Aid, choose, move_with_help, open_cabinet, open_case, open_office, play, slip, status,
}

with test_tabs

test "the board prints each ministry's options, and marks those that apply with no seal" {
  tab = open_office()
  expect tab.count(css(".option")) == 36
  expect tab.texts(css("[aria-current=location] h2")) == ["Ministry of Forms"]
  expect tab.texts(css("#rain .words"))
    == ["Forward to Ink", "Forward to Bells", "Refer to Fog", "Settle"]
  expect tab.texts(css("#fog .applies .words")) == ["Forward to Forms", "Refer to Forms"]
  expect tab.texts(css("#ink .desk")) == ["Your desk"]
  expect tab.texts(css("#keys .desk")) == ["Secretary’s desk"]
}

test "an option's dots are the seals that it applies under" {
  tab = open_office()

  // Haste's first option is "forward forms -gb".
  dots = "#haste h2 + .option .conditions"
  expect tab.attribute(css(dots), "aria-label") == "under no seal, gold or blue"
  expect tab.count(css("{dots} .dot")) == 3
  expect tab.count(css("{dots} > :nth-child(1).top .bare")) == 1
  expect tab.count(css("{dots} > :nth-child(3) .wax-gold")) == 1
  expect tab.count(css("{dots} > :nth-child(4) .wax-blue")) == 1
}

test "each choice says what it does to the seals, and what the Secretary can do next" {
  tab = open_office()
  expect tab.texts(css(".choice strong"))
    == ["Forward to Bells", "Forward to Tea", "Refer to Haste"]
  expect tab.texts(css(".choice small")) == [
    "He may then forward to Birds or refer to Birds.",
    "He may then forward to Ink or forward to Rain.",
    "Adds a gold seal. He may then forward to Forms or settle.",
  ]
}

test "the first case is won in three moves, each of which wears out its option" {
  tab = open_office()
  choose(tab, "Forward to Tea")
  expect status(tab) == "The Secretary’s move, at Tea"
  expect tab.count(css(".choice")) == 0 and tab.count(css(".option:enabled")) == 0
  expect tab.texts(css(".pondered")) == ["Forward to Ink", "Forward to Rain"]
  wait(2s)
  expect status(tab) == "Your move, at Rain"
  expect tab.is_visible("It lands on your desk, and you win.")
  play(tab, ["Forward to Ink"])
  expect status(tab) == "Granted! The seal is yours."
  expect tab.texts(css(".verdict")) == ["Granted"]
  expect tab.is_visible(role(:img, "The Clerk’s seal"))
  expect tab.texts(css(".spent .words")) == ["Forward to Ink", "Forward to Tea", "Forward to Rain"]
}

test "an open option can be pressed on the board itself" {
  tab = open_office()
  expect tab.count(css(".option:enabled")) == 3
  tab.click(css("#forms .words", text: "Refer to Haste"))
  expect status(tab) == "The Secretary’s move, at Haste"
}

test "the Secretary punishes a mistake, and the case can be started again" {
  tab = open_office()
  play(tab, ["Forward to Bells"])
  expect tab.texts(css(".choice small"))[0] == "It lands on his desk, and he wins."
  play(tab, ["Forward to Keys"])
  expect status(tab) == "Refused. The seal is his."
  expect tab.texts(css(".verdict")) == ["Refused"]
  tab.click("Start again")
  expect status(tab) == "Your move, at Forms"
  expect tab.count(css(".spent, .verdict")) == 0
}

test "starting again while the Secretary deliberates cancels his move" {
  tab = open_office()
  choose(tab, "Forward to Tea")
  wait(1s)
  tab.click("Start again")
  wait(5s)
  expect status(tab) == "Your move, at Forms" and tab.count(css(".spent")) == 0
}

test "the petition shows its seal, and the slip brackets each errand" {
  tab = open_office()
  expect tab.is_visible("Nothing outstanding")
  play(tab, ["Refer to Haste"])
  expect tab.is_visible("1 referral outstanding") and tab.is_visible("Top seal, in gold wax")
  expect tab.texts(css("#rain .applies .words")) == ["Forward to Bells", "Settle"]
  play(tab, ["Settle, back to Forms"])
  choose(tab, "Refer to Birds")
  expect tab.texts(css(".seals strong")) == ["Returns to Bells"]
  expect slip(tab) == [
    "You refer to Haste",
    "He forwards to Forms",
    "You settle, back to Forms",
    "He forwards to Bells",
    "You refer to Birds",
  ]

  expect tab.texts(css(".slip .count")) == ["1", "2", "3", "4", "5"]
  expect tab.count(css(".slip .wax-gold")) == 3 and tab.count(css(".slip .wax-blue")) == 1
  expect tab.texts(css(".opens .count")) == ["1", "5"] and tab.texts(css(".closes .count")) == ["3"]
  expect tab.is_visible("31 of 36 options left")
}

test "the Secretary counts down to his win, and frets when he's losing" {
  tab = open_office()
  expect tab.is_visible(role(:img, "He looks stern."))

  // The longest way from here is to refer to Bells, have that settled, and forward to Keys.
  play(tab, ["Forward to Bells"])
  expect tab.has_text(css("q"), "on my desk within 3 moves,")
    and tab.is_visible(role(:img, "He looks delighted."))
  play(tab, ["Refer to Bells"])
  expect tab.has_text(css("q"), "on my desk within 1 move,")

  tab.click("Start again")
  play(tab, ["Forward to Tea"])
  expect tab.has_text(css("q"), "a matter for Rain")
    and tab.is_visible(role(:img, "He looks worried."))
}

test "taking back undoes your move and his answer, whether or not he has given it" {
  tab = open_office()
  play(tab, ["Refer to Haste", "Settle, back to Forms"])
  tab.click("Take back")
  expect slip(tab) == ["You refer to Haste", "He forwards to Forms"]
  choose(tab, "Settle, back to Forms")
  tab.click("Take back")
  wait(5s)
  expect slip(tab).size == 2 and tab.count(css(".spent")) == 2
  expect tab.texts(css(".seals strong")) == ["Returns to Forms"]
}

test "a hint marks the winning move, for this turn only" {
  tab = open_office()
  tab.click("Get a hint")
  expect tab.texts(css(".hinted strong")) == ["Forward to Tea"]
  play(tab, ["Forward to Tea"])
  expect tab.count(css(".hinted")) == 0
}

test "a hint says when no win can be forced, whether the game is lost or bound for the shelf" {
  warning = "The porter sighs. No win can be forced from here."
  tab = open_office()
  tab.click("Get a hint")
  expect tab.texts(css(".hinted strong")) == ["Forward to Tea"] and not tab.is_visible(warning)
  if each(true, false) {
    play(tab, ["Forward to Tea", "Forward to Bells"])
    expect status(tab) == "Your move, at Birds"
  } else {
    open_case(tab, "The Bench")
    play(tab, ["Refer to Keys"])
  }

  expect not tab.is_visible(warning)
  tab.click("Get a hint")
  expect tab.is_visible(warning) and tab.count(css(".hinted")) == 1
}

test "his plan has the rest of the game, numbered from where it stands" {
  tab = open_office()
  play(tab, ["Forward to Bells"])
  tab.click("Read his plan")
  expect tab.texts(css("dialog .entry"))
    == ["You refer to Bells", "He settles, back to Birds", "You forward to Keys"]
  expect tab.texts(css("dialog .count")) == ["3", "4", "5"]
  expect tab.has_text(css(".conclusion"), "It ends on his desk")
  tab.click("Reseal it")
  expect tab.count(css("dialog")) == 0
}

test "a lost game names the move that lost it, and goes back there" {
  tab = open_office()
  play(tab, ["Forward to Tea", "Forward to Bells", "Forward to Keys"])
  expect tab.is_visible(
    "The win slipped away at move 3, when you chose “Forward to Bells” at Rain."
  )
  tab.click("Go back to move 3")
  expect status(tab) == "Your move, at Rain"
}

test "an errand inside an errand unwinds from the top, and his desk doesn't count meanwhile" {
  tab = open_office()
  open_case(tab, "The Pencil")
  expect tab.is_visible("Petition No. 3") and tab.is_visible("Perfect play wins it in 7 moves.")
  play(tab, ["Refer to Birds"])
  expect status(tab) == "Your move, at Keys"
  expect tab.has_text(css("q"), "On my desk, yes. But it doesn’t count")
  expect tab.texts(css(".seals strong")) == ["Returns to Birds", "Returns to Forms"]
  expect tab.texts(css(".seals small")) == ["Top seal, in blue wax"]
  expect tab.count(css(".token .wax-gold + .wax-blue")) == 1
  expect tab.is_visible("Leaves gold on top. He may then forward to Bells or forward to Tea.")
  play(tab, ["Settle, back to Birds"])
  expect tab.texts(css(".seals strong")) == ["Returns to Forms"]
  play(tab, ["Settle, back to Forms", "Forward to Ink"])
  expect status(tab) == "Granted! The seal is yours."
}

test "a win is filed in the cabinet, with a distinction only if there was no help" {
  set_time_limit(120s)
  tab = open_office()
  aid = each(Aid.all)
  move_with_help(tab, "Forward to Tea", aid)
  play(tab, ["Forward to Ink"])
  tab.click("Next case: The Window")
  tab.reload()
  expect tab.is_visible("Petition No. 2") and tab.is_visible("1 of 16 won")
  open_cabinet(tab)
  expect tab.texts(css(".award")) == [if aid == :nothing { "Distinction" } else { "Granted" }]
}

test "a game survives a reload in his turn, and being picked from the cabinet again" {
  tab = open_office()
  choose(tab, "Forward to Tea")
  tab.reload()
  wait(2s)
  open_case(tab, "The Goose")
  expect status(tab) == "Your move, at Rain"
}

test "with two tabs open, the Secretary still answers just once" {
  (first, second) = (open_office(), open_office())
  second.click("Get a hint")
  play(first, ["Forward to Tea"])
  for tab in [first, second] {
    expect slip(tab) == ["You forward to Tea", "He forwards to Rain"]
    expect tab.count(css(".hinted")) == 0
  }
}

test "a saved game that breaks the rules is kept only as far as it obeys them" {
  tab = open_office()
  tab.store(:local, "career", `{"case": "goose", "lines": [1, 1, 3, 0]}`)
  expect status(tab) == "Your move, at Rain"
  tab.store(:local, "career", "not a career")
  tab.reload()
  play(tab, ["Forward to Tea", "Forward to Ink"])
  expect status(tab) == "Granted! The seal is yours."
}

test "the game can be played when nothing can be saved" {
  tab = open_office()
  tab.set_storage_full(true)
  play(tab, ["Forward to Tea", "Forward to Ink"])
  expect status(tab) == "Granted! The seal is yours."
}

test "pointing at a choice shows its path, and the board under the seal that it would leave" {
  tab = open_office()
  tab.hover(css(".choice strong", text: "Refer to Haste"))
  expect tab.attribute(css(".dashes"), "d") == "M183 116Q269 136 283 216"
  expect tab.texts(css(".destination h2")) == ["Ministry of Haste"]
  expect tab.texts(css("#haste .applies .words")) == ["Forward to Forms", "Settle"]
  expect tab.is_visible("Nothing outstanding")

  tab.hover(css("h1"))
  expect tab.count(css(".arrow, .destination, .spent")) == 0
  expect tab.texts(css("#haste .applies .words")) == ["Forward to Forms", "Refer to Forms"]
}

test "in pencil you move for both sides, he gives nothing away, and nothing counts" {
  tab = open_office()
  tab.click("Think ahead in pencil")
  play(tab, ["Forward to Tea"])
  expect status(tab) == "The Secretary’s move, at Tea"
  play(tab, ["Forward to Ink"])
  expect status(tab) == "That way, you would win."
  expect tab.texts(css(".penciled .entry")) == ["You forward to Tea", "He forwards to Ink"]
  expect tab.is_visible(role(:img, "He looks stern.")) and tab.is_disabled("Get a hint")
  expect tab.is_visible("0 of 16 won") and tab.count(css(".verdict")) == 0

  tab.click("Take back")
  expect status(tab) == "The Secretary’s move, at Tea"
  tab.click("Rub out the pencil")
  expect status(tab) == "Your move, at Forms" and tab.count(css(".spent")) == 0
  play(tab, ["Forward to Tea", "Forward to Ink"])
  expect tab.is_visible("You won with no help, which earns a distinction.")
}

test "the pencil can't take back a real move, and doesn't follow you to another case" {
  tab = open_office()
  play(tab, ["Forward to Tea"])
  tab.click("Think ahead in pencil")
  expect tab.is_disabled("Take back")
  choose(tab, "Refer to Fog")
  expect tab.texts(css(".penciled .count")) == ["3"]
  open_case(tab, "The Window")
  expect tab.is_visible("Think ahead in pencil") and tab.count(css(".spent")) == 0
}

test "the keys play a game, and do nothing while it's his move" {
  tab = open_office()
  tab.press("2")
  for key in ["1", "p", "h"] { tab.press(key) }
  expect status(tab) == "The Secretary’s move, at Tea"
  wait(2s)
  for key in ["p", "3", "z", "z", "p", "1"] { tab.press(key) }
  expect tab.is_visible("You won with no help, which earns a distinction.")
}

test "no move is made from behind the rules" {
  tab = open_office()
  tab.click("How to play")
  tab.press("1")
  tab.click("Understood")
  expect status(tab) == "Your move, at Forms"
}

test "each ministry that's waiting shows its place in line" {
  tab = open_office()
  open_case(tab, "The Pencil")
  play(tab, ["Refer to Birds"])
  expect tab.texts(css("#birds .awaited span")) == ["1"]
  expect tab.texts(css("#forms .awaited span")) == ["2"]
  expect tab.count(css(".awaited span")) == 2
}

test "the page fits a phone, a tablet and a laptop, with the token on the right roof" {
  set_time_limit(120s)
  tab = open_office()
  tab.set_reduced_motion(true)
  open_case(tab, "The Pencil")
  play(tab, ["Refer to Birds"])
  for width in [360, 800, 1280] {
    tab.resize(width, 720)
    expect not tab.overflows_horizontally(css("html"))
    expect not tab.overflows_horizontally(css("#fog h2 + .option .words"))
    expect tab.bounding_box(css(".leaf")).overlaps(tab.bounding_box(css("#keys")))
  }
}

test "following the hints wins the hardest case, from six seals deep" {
  set_time_limit(120s)
  tab = open_office()
  open_case(tab, "The Abolition")
  var deepest = 0
  for _ in 0..11 {
    tab.click("Get a hint")
    tab.click(css(".hinted"))
    wait(2s)
    deepest = max(deepest, tab.count(css(".seals li")))
  }

  expect status(tab) == "Granted! The seal is yours."
  expect deepest == 6 and tab.is_visible("15 of 36 options left")
}

test "a game can be played with the sound on, and muting is remembered" {
  set_time_limit(120s)
  tab = open_tab("/")
  play(tab, ["Refer to Haste", "Settle, back to Forms"])
  tab.click("Start again")
  play(tab, ["Forward to Tea", "Forward to Ink"])
  expect status(tab) == "Granted! The seal is yours."
  tab.click("Mute")
  tab.reload()
  tab.click("Unmute")
  expect tab.is_visible("Mute")
}

test "a petition that runs out of options is shelved, and nobody gets the seal" {
  tab = open_office()
  open_case(tab, "The Bench")
  play(tab, ["Refer to Keys"])
  expect tab.has_text(css("q"), "a very high shelf")
  play(tab, [
    "Forward to Rain",
    "Forward to Rain",
    "Forward to Tea",
    "Forward to Tea",
    "Refer to Ink",
    "Settle, back to Tea",
  ])
  expect status(tab) == "Shelved. No option at Rain applies."
  expect tab.texts(css(".verdict")) == ["Shelved"] and tab.count(css(".great")) == 0
  expect tab.is_visible("0 of 16 won") and tab.is_visible("Go back to move 1")
}

test "a double click makes one move" {
  tab = open_office()
  tab.double_click(css("#forms .words", text: "Forward to Tea"))
  wait(2s)
  expect slip(tab) == ["You forward to Tea", "He forwards to Rain"]
}

test "after any jumble of clicks, one option is worn out for each move on the slip" {
  set_time_limit(120s)
  tab = open_office()
  for _ in 0..8 {
    tab.run_random_steps(10)
    tab.press("escape")
    expect tab.count(css(".spent")) == slip(tab).size
  }
}

test "a move meant for one case isn't made in another that a second tab has opened" {
  tab = open_office()
  tab.store(:local, "career", `{"case": "pencil"}`, is_heard: false)
  choose(tab, "Forward to Tea")
  expect tab.is_visible("Petition No. 3") and tab.is_visible("36 of 36 options left")
}

test "a choice that leaves him one option says that he must take it" {
  tab = open_office()
  tab.click("Think ahead in pencil")
  play(tab, ["Forward to Bells", "Refer to Birds"])
  expect tab.is_visible("Leaves no seal on top. He must then forward to Birds.")
}

test "an option's arrow points at the ministry that it names" {
  tab = open_office()

  // Forms forwards up to Bells, and Fog forwards down and right to Forms.
  expect (tab.attribute(css("#forms h2 + .option .sign"), "style") else "").contains(" -90deg")
  expect (tab.attribute(css("#fog h2 + .option .sign"), "style") else "").contains(" 45deg")
}

test "the cabinet gives each case's number and length" {
  tab = open_office()
  open_cabinet(tab)
  labels = tab.texts(css(".folder small"))
  expect labels.size == 16 and labels[1] == "No. 2 · 5 moves" and labels[15] == "No. 16 · 21 moves"
}

test "each folder has its case's plea, whether or not it has been won" {
  tab = open_office()
  play(tab, ["Forward to Tea", "Forward to Ink"])
  open_cabinet(tab)
  pleas = tab.texts(css(".folder .plea"))
  expect pleas.size == 16 and pleas[0] == "to keep one (1) goose, for personal reasons"
  expect pleas[15] == "to abolish the practice of referring things to another ministry"
}

test "starting again forgives the help that was had" {
  tab = open_office()
  tab.click("Get a hint")
  tab.click("Start again")
  expect tab.count(css(".hinted")) == 0
  play(tab, ["Forward to Tea", "Forward to Ink"])
  expect tab.is_visible("You won with no help, which earns a distinction.")
}

test "a game that's over only in pencil carries on when it's picked from the cabinet" {
  tab = open_office()
  play(tab, ["Forward to Tea"])
  saved = tab.stored(:local, "career")
  tab.click("Think ahead in pencil")
  choose(tab, "Forward to Ink")
  open_case(tab, "The Goose")
  expect tab.stored(:local, "career") == saved
  tab.click("Rub out the pencil")
  expect status(tab) == "Your move, at Rain"
}

test "help that was asked for in one case isn't given in another that a second tab has opened" {
  tab = open_office()
  tab.store(:local, "career", `{"case": "pencil"}`, is_heard: false)
  tab.click(each("Get a hint", "Read his plan"))
  expect tab.is_visible("Petition No. 3") and tab.count(css(".hinted, dialog")) == 0
}

test "his plan is resealed when a second tab starts a run that has had no help" {
  (first, second) = (open_office(), open_office())
  second.click("Read his plan")
  expect second.count(css("dialog .entry")) == 3
  open_case(first, "The Window")
  expect second.count(css("dialog")) == 0
}

test "a winner isn't told that the win slipped away, even if a saved game has him blunder" {
  tab = open_office()
  tab.store(:local, "career", `{"case": "goose", "lines": [1, 1, 2, 3]}`)
  play(tab, ["Forward to Ink"])
  expect tab.texts(css(".business > p")) == ["You won with no help, which earns a distinction."]
}

test "starting again in pencil starts the sketch again, and leaves the real game alone" {
  tab = open_office()
  play(tab, ["Forward to Tea"])
  saved = tab.stored(:local, "career")
  tab.click("Think ahead in pencil")
  play(tab, ["Refer to Fog", "Forward to Forms"])
  tab.click("Start again")
  expect tab.stored(:local, "career") == saved
  expect slip(tab) == ["You forward to Tea", "He forwards to Rain"]
  expect tab.is_visible("Rub out the pencil") and tab.is_disabled("Start again")
}

test "an award for a case that this version hasn't got doesn't cost the player the others" {
  tab = open_office()
  awards = `[["goose", "distinction"], ["seventeenth", "pass"], ["window", "pass"]]`
  tab.store(:local, "career", `{"case": "seventeenth", "lines": [1], "awards": ` + awards + "}")
  wait(2s)
  expect tab.is_visible("2 of 16 won") and tab.is_visible("36 of 36 options left")
  play(tab, ["Forward to Tea"])
  tab.reload()
  open_cabinet(tab)
  expect tab.texts(css(".award")) == ["Distinction", "Granted"]
  expect (tab.stored(:local, "career") else "").contains(`["seventeenth","pass"]`)
}

test "a key that's still down when he has answered doesn't make your next move" {
  tab = open_office()
  tab.key_down("2")
  wait(2s)
  tab.key_repeat("2")
  tab.key_up("2")
  expect slip(tab) == ["You forward to Tea", "He forwards to Rain"]
}

test "a plan that's longer than the window opens at its first move" {
  set_time_limit(120s)
  tab = open_office()
  tab.resize(1280, 560)
  open_case(tab, "The Abolition")
  tab.click("Read his plan")
  expect tab.bounding_box(css("dialog li:first-child")).y > tab.bounding_box(css("dialog")).y
}

test "every dialog opens at its heading, even on a phone that's on its side" {
  set_time_limit(120s)
  tab = open_office()
  tab.set_reduced_motion(true)
  tab.resize(740, 340)
  open_case(tab, "The Abolition")
  for opener in ["Case files", "New duel", "How to play", "Read his plan"] {
    tab.click(css("button", showing: opener))
    (frame, heading) = (tab.bounding_box(css("dialog")), tab.bounding_box(css("dialog h2")))
    expect frame.y <= heading.y and heading.y + heading.height <= frame.y + frame.height
    tab.press("escape")
  }
}

// In The Abolition, these moves pile up eleven seals, which is as many as any case allows.
const deepest_lines = [1, 2, 1, 0, 1, 0, 2, 1, 2, 2, 2, 1, 1, 0, 2, 2, 0, 2]

fn show_deep_game(tab: BrowserTab, moves: Int) {
  lines = deepest_lines[..moves].map(line => "{line}").join(",")
  tab.store(:local, "career", "\{\"case\": \"abolition\", \"lines\": [{lines}]}")
}

fn seals_cover(tab: BrowserTab, target: Str) -> Bool {
  seals = tab.bounding_boxes(css(".token .stacked"))
  tab.bounding_boxes(target).any(box => seals.any(seal => seal.overlaps(box)))
}

test "eleven seals at Rain don't hide the dots at Fog" {
  set_time_limit(120s)
  tab = open_office()
  tab.set_reduced_motion(true)
  show_deep_game(tab, 18)
  expect tab.count(css(".token .stacked")) == 11
  expect not seals_cover(tab, css("#fog .dot"))
}

test "however many seals there are, and wherever, they cover no option" {
  set_time_limit(120s)
  tab = open_office()
  tab.set_reduced_motion(true)
  tab.resize(each(360, 1280), 720)
  for moves in 2..=deepest_lines.size {
    show_deep_game(tab, moves)
    expect not seals_cover(tab, css(".option"))
  }
}

test "the stamp covers neither desk's label, on a phone or a laptop" {
  set_time_limit(120s)
  tab = open_office()
  tab.set_reduced_motion(true)
  play(tab, ["Forward to Bells", "Forward to Keys"])
  for width in [320, 360, 430, 800, 1280] {
    tab.resize(width, 720)
    stamp = tab.bounding_box(css(".verdict", text: "Refused"))
    expect not tab.bounding_boxes(css(".desk")).any(label => label.overlaps(stamp))
  }
}

test "a plan that ends on the shelf says so" {
  tab = open_office()
  open_case(tab, "The Bench")
  play(tab, ["Refer to Keys"])
  expect slip(tab) == ["You refer to Keys", "He forwards to Forms"]
  tab.click("Read his plan")
  expect tab.texts(css(".conclusion"))
    == ["It ends on a shelf, and nobody gets the seal. He can live with that."]
}

test "winning the last case that's open closes them all, and no next case is offered" {
  tab = open_office()
  others = Case.all.filter(case => case != :goose).map(case => (case.name, "pass"))
  tab.store(:local, "career", json.fill(`{"awards": ?}`, others))
  expect tab.is_visible("15 of 16 won")
  play(tab, ["Forward to Tea", "Forward to Ink"])
  expect tab.is_visible("16 of 16 won") and tab.count(css(".business > button")) == 0
  expect tab.is_visible("Every case is closed. The ministries have nothing left to refer.")
}
