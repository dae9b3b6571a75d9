import ./games { goose_win, lines_of }
import ./opponents { officials }
import ./outlook

fn said(opponent: Opponent, case: Case, moves: [Str]) -> Text {
  terms = Terms { papers: :case(case), opponent }
  game = Game(case.rulebook()).continued(lines_of(terms.papers, moves))
  expect game.moves.size == moves.size
  remark(terms, game, outlook.prospect(terms, game))
}

const goose_loss: List<Str> = ["Forward to Bells", "Forward to Birds", "Forward to Keys"]

test "each official has his own words, from his greeting to his farewell" {
  moves = each(
    goose_win[..0],
    goose_win[..1],
    goose_win[..2],
    goose_win[..],
    goose_loss[..2],
    goose_loss[..],
  )
  expect Set.of(officials.map(official => said(official, :goose, moves))).size == 3
}

test "an official boasts only of a win that he sees" {
  // From here he can force a win in 3 more moves, and one move later he can in 1.
  expect not said(:junior, :goose, goose_loss[..2]).contains("my desk")
  expect said(:deputy, :goose, goose_loss[..2]).contains("my desk within 3 moves.")
  later = goose_loss[..2] + ["Refer to Bells", "Settle, back to Birds"]
  expect said(:junior, :goose, later).contains("my desk within 1 move!")
}

test "only the Secretary foresees a shelving" {
  // The second move is the Secretary's own answer.
  moves: List<Str> = ["Refer to Keys", "Forward to Forms"]
  expect officials.map(official => said(official, :bench, moves).contains("shelf"))
    == [false, false, true]
}
