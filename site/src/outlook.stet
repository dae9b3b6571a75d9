// How a game will go with perfect play, and how much of that the opponent sees.
import ./bout { Terms }
import ./game { Game, Move, is_route }
import ./ministries { Side }
import ./petition { Ending, Petition }
import ./rulebook { Line, Rulebook }
import ./search

// The rest of the game, as two perfect players would play it.
pub data Outlook { ending: Ending, moves: List<Move> }

pub fn foresee(game: Game) -> Outlook {
  spec end = if result.moves.last() is some(last) { last.after } else { game.petition }

  // The moves that the page lists are all perfect, and lead from here to the ending that it names.
  claim is_route(game.book, game.petition, result.moves, end)
  claim every move in result.moves { search.is_perfect(game.book, move.before, move.line) }
  claim end.ending(game.book) == some(result.ending)

  // He never boasts of a plan that leaves a referral outstanding.
  claim if result.ending is :granted(side) { end.at == side.desk and end.seals.is_empty() }

  claim result.ending == search.forecast(game.book, game.petition)
  claim result.ending == :shelved
    or result.moves.size == search.moves_to_win(game.book, game.petition)

  lines = search.plan(game.book, game.petition).lines
  played_out = game.continued(lines)
  proof replay_follows_plan(game, lines, lines.size)
  Outlook {
    ending: search.forecast(game.book, game.petition),
    moves: played_out.moves[game.moves.size..],
  }
}

proof fn replay_follows_plan(game: Game, lines: [Line], count: Int) {
  require 0 <= count <= lines.size

  spec planned = search.after_perfect(game.book, game.petition, lines[..count])

  require planned is not none

  spec moves = game.continued(lines).moves
  spec first = game.moves.size
  claim first + count <= moves.size
  claim planned == some(if count == 0 { game.petition } else { moves[first + count - 1].after })
  claim every i in first..first + count {
    search.is_perfect(game.book, moves[i].before, moves[i].line)
  }

  if count > 0 { replay_follows_plan(game, lines, count - 1) }
}

// The move with which the player threw away the win for good. The opponent may have let an earlier
// mistake go unpunished.
pub fn fatal_slip(game: Game, player: Side) -> Move? {
  spec book = game.book
  spec had_a_chance = any move in game.moves { can_win(book, move.before, player) }
  claim (result is none) == (can_win(book, game.petition, player) or not had_a_chance)
  claim if result is some(slip) {
    game.moves.get(slip.number() - 1) == some(slip)
      and can_win(book, slip.before, player)
      and every move in game.moves[slip.number() - 1..] { not can_win(book, move.after, player) }
  }

  // The player is never blamed for the opponent's move.
  claim if result is some(slip) { slip.before.turn == player }

  // The page congratulates the player when there's no slip, so that has to mean a real win.
  claim if game.ending() is some(ending) and can_win(book, Petition(), player) {
    (result is none) == (ending == :granted(player))
  }

  if can_win(game.book, game.petition, player) { return none }
  game.moves.last_where(move => can_win(game.book, move.before, player))
}

fn can_win(book: Rulebook, petition: Petition, side: Side) -> Bool {
  search.forecast(book, petition) == :granted(side)
}

// How the opponent expects the game to end.
pub type Prospect = win(moves: Int) | loss | shelf | unclear

pub fn prospect(terms: Terms, game: Game) -> Prospect {
  spec ending = search.forecast(game.book, game.petition)
  spec moves_left = search.moves_to_win(game.book, game.petition)

  // He boasts only of a win that's really his, and that he saw when he last looked ahead.
  claim if result is :win(moves) {
    terms.player() is some(player)
      and ending == :granted(player.rival())
      and moves == moves_left
      and moves + (if game.petition.turn == player { 1 } else { 0 }) <= terms.opponent.sight
  }

  // And a win that he counts on ends on his desk with no referral outstanding, whichever desk it
  // is.
  claim if result is :win(_) and terms.player() is some(player) {
    spec end = search.plan(game.book, game.petition).end
    end.at == player.rival().desk and end.seals.is_empty()
  }

  player = terms.player() else return :unclear

  // On the player's turn, the first of the moves that he looked ahead has been made.
  sight = terms.opponent.sight - if game.petition.turn == player { 1 } else { 0 }
  if search.forced_win(game.book, game.petition, sight) is some(win) {
    return if win.winner == player { :loss } else { :win(win.moves) }
  }

  if terms.opponent == :secretary or game.ending() is not none { :shelf } else { :unclear }
}
