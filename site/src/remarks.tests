import ./opponents { officials }
import ./outlook
import ./rulebook { Line }

fn said(opponent: Opponent, case: Case, lines: [Line]) -> Text {
  terms = Terms { papers: :case(case), opponent }
  game = Game(case.rulebook()).continued(lines)
  expect game.moves.size == lines.size
  remark(terms, game, outlook.prospect(terms, game))
}

test "each official has his own words, from his greeting to his farewell" {
  lines = each(List<Line>(), [1], [1, 1], [1, 1, 0], [0, 0], [0, 0, 0])
  expect Set.of(officials.map(official => said(official, :goose, lines))).size == 3
}

test "an official boasts only of a win that he sees" {
  // From here he can force a win in 3 more moves, and one move later he can in 1.
  expect not said(:junior, :goose, [0, 0]).contains("my desk")
  expect said(:deputy, :goose, [0, 0]).contains("my desk within 3 moves.")
  expect said(:junior, :goose, [0, 0, 2, 3]).contains("my desk within 1 move!")
}

test "only the Secretary foresees a shelving" {
  book = Case.bench.rulebook()
  answer = Opponent.secretary.reply(book, Game(book).continued([1]).petition) else panic("no move")
  expect officials.map(official => said(official, :bench, [1, answer]).contains("shelf"))
    == [false, false, true]
}
