// A game is a petition together with the moves that brought it to where it is.
import ./ministries { Ministry, Official }
import ./petition { Ending, Petition }
import ./rulebook { Action, Line, Rulebook, option_count }

pub data Move { line: Line, action: Action, before: Petition, after: Petition }

pub fn Move.number(self) -> Int { option_count - @after.options_left }
pub fn Move.official(self) -> Official { @before.turn }

// The referrals whose errands this move is a part of, outermost first. That includes one that it
// issues or settles.
pub fn Move.errands(self) -> [Ministry] {
  if @action == :settle { @before.seals } else { @after.seals }
}

pub type Game {
  pub readonly book: Rulebook,
  pub readonly moves: List<Move>,
  pub readonly petition: Petition,
}
  claim @moves.size + @petition.options_left == option_count

pub fn Game.new(take book: Rulebook) -> Game { Game { book, moves: [], petition: Petition() } }

pub fn Game.ending(self) -> Ending? { @petition.ending(@book) }

// Whether the game is waiting for this official to move.
pub fn Game.awaits(self, official: Official) -> Bool {
  @petition.turn == official and @ending() is none
}

// The move that this option would make, or none if it can't be used.
pub fn Game.move_for(self, line: Line) -> Move? {
  if not @petition.can_use(@book, line) { return none }
  action = @book.option(@petition.at, line).action
  Move { line, action, before: @petition, after: @petition.after(@book, line) }
}

pub fn Game.choices(self) -> List<Move> {
  @petition.open_lines(@book).filter_map(line => @move_for(line))
}

// Returns false, and changes nothing, if the option can't be used.
pub fn Game.play(edit self, line: Line) -> Bool {
  claim result == old @petition.can_use(@book, line)
  claim if result {
    @petition == old @petition.after(@book, line)
  } else {
    identical(self, old self)
  }

  move = @move_for(line) else return false
  @petition = move.after
  @moves.push(move)
  true
}

// This game with some more moves, as far as the first that the rules don't allow.
pub fn Game.continued(self, lines: [Line]) -> Game {
  var game = copy self
  for line in lines {
    if not game.play(line) { break }
  }

  game
}

pub fn Game.lines(self) -> List<Line> { @moves.map(move => move.line) }
