import ./cases { Case }
import ./files

test "the Secretary keeps every boast, whatever the Clerk does" (case: Case, picks: [u8; 18]) {
  var game = Game(case.rulebook()), deadline: Int? = none, is_beyond_winning = false
  for pick in picks {
    choices = game.choices()
    if choices.is_empty() { break }
    expect game.play(choices[Int(pick) % choices.size].line)

    outlook = foresee(game)
    if outlook.ending != :granted(:ink) { is_beyond_winning = true }
    if deadline is none and outlook.ending == :granted(:keys) {
      deadline = game.moves.size + outlook.moves.size
    }

    if search.best_line(game.book, game.petition) is some(line) { expect game.play(line) }
  }

  expect game.ending() is not none
  expect is_beyond_winning == (game.ending() != :granted(:ink))
  if deadline is some(last_move) {
    expect game.petition.at == :keys and game.petition.seals.is_empty()
    expect game.moves.size <= last_move
  }
}

// This tries every game, and shares nothing with the search.
fn forces_win(book: Rulebook, petition: Petition, side: Side) -> Bool {
  lines = petition.open_lines(book)
  if lines.is_empty() {
    return petition.at == side.desk and petition.seals.is_empty()
  }

  if petition.turn == side {
    lines.any(line => forces_win(book, petition.after(book, line), side))
  } else {
    lines.all(line => forces_win(book, petition.after(book, line), side))
  }
}

test "the slip is the last move before which a win could be forced, however both sides play" (
  picks: [u8; 36],
) {
  (book, player) = each(
    (Case.goose.rulebook(), Side.ink),
    (Case.window.rulebook(), Side.ink),
    (Case.pencil.rulebook(), Side.ink),
    (files.rulebook(2), Side.keys),
  )

  var game = Game(book), last_chance: Int? = none
  for done, pick in picks {
    choices = game.choices()
    if choices.is_empty() { break }
    if forces_win(game.book, game.petition, player) { last_chance = done + 1 }
    expect game.play(choices[Int(pick) % choices.size].line)
  }

  expect fatal_slip(game, player)?.number()
    == if game.ending() == :granted(player) { none } else { last_chance }
}
