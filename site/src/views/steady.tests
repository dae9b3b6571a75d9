// Measures the heights in steady.css, which says how to run this. It's a tool, and the tests of the
// buttons' places are in page_tests/steady_buttons.tests.
import json
import test_tabs { BrowserTab, css }
import ../bout { Bout, Papers, Terms }
import ../cases { Case }
import ../files { FileNumber, file_count }
import ../game { Game }
import ../opponents { officials }
import ../outlook { prospect }
import ../page_tests/playing { open_window }
import ../remarks { remark }
import ../wording { consequence_text }

with test_tabs

// For each rule in steady.css, a window that's this wide and 800 px high gives its text the least
// width.
table Layout | title: Str                           | width: Int {
  beside     | "Beside the board"                   | 800
  wide       | "Beside the board, in a wide column" | 1443
  phone      | "On a phone"                         | 320
  wide_phone | "On a wide phone"                    | 359
}

const pixels_per_rem = 16.0

pub fn room_needed() -> List<Text> {
  (choices, remarks) = (wordiest_choices(), longest_remarks())
  Layout.all.map(layout => {
    tab = open_window(layout.width, 800)
    var needs = "{layout.title}: --choices-room {most_rem(tab, choices, choices_height)}"
    if layout is :beside | :phone {
      needs.add(", --remark-room {most_rem(tab, remarks, remark_height)}")
    }

    tab.close()
    needs
  })
}

fn most_rem(tab: BrowserTab, bouts: [Bout], height: fn(BrowserTab) -> F64) -> Text {
  var most = 0.0
  for bout in bouts {
    tab.store(:local, "duels", json.fill(`{"in_hand": ?, "is_showing": true, "record": []}`, bout))
    most = max(most, height(tab))
  }

  (most / pixels_per_rem).to_fixed(1)
}

// The note about the pencil is the longest.
fn choices_height(tab: BrowserTab) -> F64 {
  tab.press("p")
  (room, heading) = (tab.bounding_box(css(".business")), tab.bounding_box(css(".business h2")))
  last = tab.bounding_box(css(".choice:last-child"))
  padding = heading.y - room.y
  last.y + last.height + padding - room.y
}

// A phone doesn't show his name above it.
fn remark_height(tab: BrowserTab) -> F64 {
  words = tab.bounding_box(css("q"))
  name = css(".opponent h2")
  top = if tab.is_visible(name) { tab.bounding_box(name).y } else { words.y }
  words.y + words.height - top
}

// Friends have the longest names.
fn wordiest_choices() -> List<Bout> {
  fresh = List.filled_by(file_count, i => Papers.file(FileNumber(i + 1)))
  papers = Case.all.map(case => Papers.case(case)) + fresh
  wordiest(papers.map(it => Terms { papers: it, opponent: :friend }), (terms, game) => {
    game.choices().sum(move => consequence_text(terms, game.book, move).char_count())
  })
}

fn longest_remarks() -> List<Bout> {
  papers = Case.all.map(case => Papers.case(case)) + [:file(2)]
  all_terms = papers.flat_map(it => officials.map(opponent => Terms { papers: it, opponent }))
  wordiest(all_terms, (terms, game) => remark(terms, game, prospect(terms, game)).char_count())
}

// Letters only hint at how a text will wrap, so this keeps the best position of each of ten games.
fn wordiest(all_terms: [Terms], letters: fn(Terms, Game) -> Int) -> List<Bout> {
  found = all_terms.map(terms => wordiest_after(terms, Game(terms.papers.rulebook()), letters))
  found.sorted_by(it => -it.0)[..10].map(it => it.1)
}

// Searching to the end of every game takes minutes, and has given the same heights.
const moves_searched = 12

fn wordiest_after(terms: Terms, game: Game, letters: fn(Terms, Game) -> Int) -> (Int, Bout) {
  var best = (letters(terms, game), Bout { terms, lines: game.lines() })
  if game.moves.size == moves_searched { return best }
  for move in game.choices() {
    found = wordiest_after(terms, game.continued([move.line]), letters)
    if found.0 > best.0 { best = found }
  }

  best
}
