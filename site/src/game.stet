// A game is a petition together with the moves that brought it to where it is.
import ./ministries { Ministry, Side }
import ./petition { Ending, Petition }
import ./rulebook { Action, Line, Rulebook, option_count }

pub data Move { line: Line, action: Action, before: Petition, after: Petition }

pub fn Move.number(self) -> Int { option_count - @after.options_left }
pub fn Move.side(self) -> Side { @before.turn }

// The referrals whose errands this move is a part of, outermost first. That includes one that it
// issues or settles.
pub fn Move.errands(self) -> [Ministry] {
  if @action == :settle { @before.seals } else { @after.seals }
}

// The rules allow this move, and it's recorded as what it really does.
pub spec fn Move.obeys(self, book: Rulebook) -> Bool {
  @before.can_use(book, @line)
    and @action == book.option(@before.at, @line).action
    and @after == @before.after(book, @line)
}

// These moves obey the rules, and lead from `start` to `end`, each from the one before.
pub spec fn is_route(book: Rulebook, start: Petition, moves: [Move], end: Petition) -> Bool {
  if moves.is_empty() { return start == end }
  moves[0].before == start
    and moves[moves.size - 1].after == end
    and (every i in 1..moves.size { moves[i].before == moves[i - 1].after })
    and every move in moves { move.obeys(book) }
}

pub type Game {
  pub readonly book: Rulebook,
  pub readonly moves: List<Move>,
  pub readonly petition: Petition,
}
  claim is_route(@book, Petition(), @moves, @petition)
  claim every i in 0..@moves.size { @moves[i].number() == i + 1 }
  claim @moves.size + @petition.options_left == option_count

pub fn Game.new(take book: Rulebook) -> Game { Game { book, moves: [], petition: Petition() } }

pub fn Game.ending(self) -> Ending? { @petition.ending(@book) }

// Whether the game is waiting for this side to move.
pub fn Game.awaits(self, side: Side) -> Bool { @petition.turn == side and @ending() is none }

// The move that this option would make, or none if it can't be used.
pub fn Game.move_for(self, line: Line) -> Move? {
  if not @petition.can_use(@book, line) { return none }
  action = @book.option(@petition.at, line).action
  Move { line, action, before: @petition, after: @petition.after(@book, line) }
}

pub fn Game.choices(self) -> List<Move> {
  claim every move in result { move.before == @petition and move.obeys(@book) }
  claim every line: Line {
    if @petition.can_use(@book, line) {
      any move in result { move.line == line }
    }
  }

  @petition.open_lines(@book).filter_map(line => @move_for(line))
}

// Returns false, and changes nothing, if the option can't be used.
pub fn Game.play(edit self, line: Line) -> Bool {
  claim result == old @petition.can_use(@book, line)
  claim @book == old @book
  claim if result {
    @petition == old @petition.after(@book, line) and @lines() == old @lines() + [line]
  } else {
    identical(self, old self)
  }

  move = @move_for(line) else return false
  @petition = move.after
  @moves.push(move)
  true
}

// This game is the earlier one, with any number of further moves.
pub spec fn Game.extends(self, earlier: Game) -> Bool {
  @book == earlier.book and earlier.moves.is_prefix_of(@moves)
}

// This game with some more moves, as far as the first that the rules don't allow.
pub fn Game.continued(self, lines: [Line]) -> Game {
  spec made = result.moves.size - @moves.size
  claim result.extends(self) and made <= lines.size
  claim every i in 0..made { result.moves[@moves.size + i].line == lines[i] }
  claim made == lines.size or not result.petition.can_use(@book, lines[made])

  var game = copy self
  for done, line in lines {
    invariant game.extends(self) and game.moves.size == @moves.size + done

    if not game.play(line) { break }
  }

  game
}

pub fn Game.lines(self) -> List<Line> { @moves.map(move => move.line) }

// A game's lines are enough to bring it back, as it was after any number of its moves. Saving and
// taking back both rest on this.
pub proof fn replay_restores(game: Game, lines: [Line]) {
  require lines.size <= game.moves.size
  require every i in 0..lines.size { lines[i] == game.moves[i].line }

  spec replay = Game(game.book).continued(lines)
  claim replay.moves == game.moves[..lines.size]
  claim if lines.size == game.moves.size { replay == game }

  lines_decide_moves(replay, game, replay.moves.size)
}

proof fn lines_decide_moves(a: Game, b: Game, count: Int) {
  require a.book == b.book and 0 <= count <= min(a.moves.size, b.moves.size)
  require every i in 0..count { a.moves[i].line == b.moves[i].line }
  claim every i in 0..count { a.moves[i] == b.moves[i] }

  if count > 0 { lines_decide_moves(a, b, count - 1) }
}
