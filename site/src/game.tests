import ./fixtures { nested_book }

test "a game records who sent the petition where, and on whose errand" {
  game = Game(nested_book()).continued([0, 0, 0, 0, 1, 1])
  expect game.moves.map(move => move.after.at) == [:rain, :keys, :ink, :rain, :forms, :ink]
  expect game.moves.map(move => move.errands().size) == [1, 2, 2, 2, 1, 0]
  expect game.moves[..2].map(move => move.side()) == [:ink, :keys]
  expect not game.awaits(:ink) and not game.awaits(:keys)
}

test "a replay stops at the first move that isn't allowed" {
  expect Game(nested_book()).continued([0, 3, 0]).moves.size == 1
}

test "the choices say where each open option leads" {
  game = Game(nested_book()).continued([0])
  expect game.choices().map(move => (move.action, move.after.at))
    == [(:refer(:keys), :keys), (:settle, :forms)]
}
