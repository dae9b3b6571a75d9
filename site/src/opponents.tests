import ./cases { Case }
import ./fixtures { book_of, petition_after, plain_best_lines }
import ./rulebook { Action }

// What each official does after the player's first move.
fn answers(case: Case, first: Line) -> List<Action?> {
  book = case.rulebook()
  petition = petition_after(book, [first])
  officials.map(
    official => official.reply(book, petition).map(line => book.option(petition.at, line).action)
  )
}

test "in The Goose, only the Junior settles a referral to Haste" {
  expect answers(:goose, 2) == [:settle, :forward(:forms), :forward(:forms)]
}

test "in The Puddle, each official sees further than the last" {
  expect answers(:puddle, 0)[..2] == [:refer(:ink), :forward(:rain)]
  expect answers(:puddle, 1) == [:settle, :settle, :forward(:birds)]
}

test "the Junior and the Deputy move as a plain look ahead would, from either desk" (
  case: Case,
  picks: [u8; 36],
) {
  book = case.rulebook()
  var petition = Petition()
  for pick in picks {
    expect Opponent.junior.reply(book, petition) == plain_best_lines(book, petition, 2).last()
    expect Opponent.deputy.reply(book, petition) == plain_best_lines(book, petition, 6).last()
    lines = petition.open_lines(book)
    if lines.is_empty() { break }
    petition = petition.after(book, lines[Int(pick) % lines.size])
  }
}

test "no official, at either desk, goes for his desk while a referral remains" {
  official = each(officials)

  // The bottom option would strand the petition on his desk. The top one has it delivered clean.
  at_keys =
    book_of([(:forms, [:refer(:bells), :forward(:keys)]), (:bells, [:settle, :forward(:keys)])])
  expect official.reply(at_keys, petition_after(at_keys, [0])) == 0

  at_ink = book_of([
    (:forms, [:forward(:tea)]),
    (:tea, [:refer(:rain), :forward(:ink)]),
    (:rain, [:settle, :forward(:ink)]),
  ])

  expect official.reply(at_ink, petition_after(at_ink, [0, 0])) == 0
}
