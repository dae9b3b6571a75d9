// Duels between two friends.
import test_tabs { css, wait }
import ../games { file_2_win }
import ./playing { choose, open_office, pencil, play, record, slip, start_duel, status }

with test_tabs

test "friends are called Ink and Keys, and the page never moves for them" {
  tab = open_office()
  start_duel(tab, :case(:goose), :friend)
  expect tab.texts(css(".desk")) == ["Keys’ desk", "Ink’s desk"]
  expect tab.is_visible("Perfect play wins it for Ink in 3 moves.")
  expect tab.is_visible("Keys may then forward to Ink or forward to Rain.")
  choose(tab, "Forward to Tea")
  wait(1h)
  expect status(tab) == "Keys to move, at Tea"
  expect tab.is_visible("It lands on Ink’s desk, and Ink wins.")
  choose(tab, "Forward to Ink")
  expect status(tab) == "Granted! Ink has won." and tab.texts(css(".verdict")) == ["Granted"]
  expect slip(tab) == ["Ink forwards to Tea", "Keys forwards to Ink"]
  tab.click("Take back")
  expect status(tab) == "Keys to move, at Tea"
}

test "friends have the pencil, but no hint, plan or blame, and are never called you or he" {
  tab = open_office()
  start_duel(tab, :case(:goose), :friend)
  var shown = tab.screen()
  tab.press("h")
  expect tab.count(css(".hinted")) == 0
  for is_sketch in [true, false] {
    if is_sketch { tab.click("Think ahead in pencil") } else { tab.click("Rub out the pencil") }
    for move in ["Forward to Bells", "Forward to Birds", "Forward to Keys"] {
      choose(tab, move)
      shown += " {tab.screen()}"
    }

    expect status(tab)
      == if is_sketch { "That way, Keys would win." } else { "Granted! Keys has won." }
  }

  for mark in ["[", "]", "(", ")", ",", "."] { shown = shown.replace(mark, " ") }
  words = shown.lower_ascii().words().list()
  expect words.has("pencil")
  expect ["you", "your", "he", "his", "hint", "plan", "slipped"].all(word => not words.has(word))
}

test "friends can shelve a petition, in pencil and then in ink, and nobody is blamed" {
  tab = open_office()
  start_duel(tab, :case(:goose), :friend)
  pencil(tab, [
    "Forward to Bells",
    "Refer to Birds",
    "Forward to Tea",
    "Forward to Rain",
    "Forward to Bells",
    "Forward to Birds",
    "Settle, back to Bells",
  ])
  expect status(tab) == "That way, it would be shelved."
  tab.click("Ink it in")
  expect status(tab) == "Shelved. No option at Bells applies."
  expect tab.texts(css("q")) == ["Nobody wins. At least we’re still friends."]
  expect tab.count(css(".business > p, .business > button")) == 0
}

test "a file that's won between friends isn't recorded, and offers nothing next" {
  tab = open_office()
  start_duel(tab, :file(2), :friend)
  expect tab.is_visible("Perfect play wins it for Keys in 8 moves.")
  expect status(tab) == "Ink to move, at Forms"
  play(tab, file_2_win)
  expect status(tab) == "Granted! Keys has won." and tab.count(css(".business > button")) == 0
  expect (tab.stored(:local, "duels") else "").contains(`"record":[]`)
  expect record(tab) == ["0", "0", "0"]
}
