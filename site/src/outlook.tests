test "the Secretary keeps every boast, whatever the Clerk does" (case: Case, picks: [u8; 18]) {
  var game = Game(case.rulebook()), deadline: Int? = none, is_beyond_winning = false
  for pick in picks {
    choices = game.choices()
    if choices.is_empty() { break }
    expect game.play(choices[Int(pick) % choices.size].line)

    outlook = foresee(game)
    if outlook.ending != :granted(:clerk) { is_beyond_winning = true }
    if deadline is none and outlook.ending == :granted(:secretary) {
      deadline = game.moves.size + outlook.moves.size
    }

    if search.best_line(game.book, game.petition) is some(line) { expect game.play(line) }
  }

  expect game.ending() is not none
  expect is_beyond_winning == (game.ending() != :granted(:clerk))
  if deadline is some(last_move) {
    expect game.petition.at == :keys and game.petition.seals.is_empty()
    expect game.moves.size <= last_move
  }
}
