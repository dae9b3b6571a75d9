// What the Secretary sees coming, and what he says about it.
import ./cases { Case }
import ./game { Game, Move, is_route }
import ./petition { Ending, Petition }
import ./rulebook { Line, Rulebook }
import ./search

// The rest of the game, as two perfect players would play it.
pub data Outlook { ending: Ending, moves: List<Move> }

pub fn foresee(game: Game) -> Outlook {
  spec end = if result.moves.last() is some(last) { last.after } else { game.petition }

  // The moves that the page lists are all perfect, and lead from here to the ending that it names.
  claim is_route(game.book, game.petition, result.moves, end)
  claim every move in result.moves { search.is_perfect(game.book, move.before, move.line) }
  claim end.ending(game.book) == some(result.ending)

  // He never boasts of a plan that leaves a referral outstanding.
  claim if result.ending is :granted(side) { end.at == side.desk and end.seals.is_empty() }

  claim result.ending == search.forecast(game.book, game.petition)
  claim result.ending == :shelved
    or result.moves.size == search.moves_to_win(game.book, game.petition)

  lines = search.plan(game.book, game.petition).lines
  played_out = game.continued(lines)
  proof replay_follows_plan(game, lines, lines.size)
  Outlook {
    ending: search.forecast(game.book, game.petition),
    moves: played_out.moves[game.moves.size..],
  }
}

proof fn replay_follows_plan(game: Game, lines: [Line], count: Int) {
  require 0 <= count <= lines.size

  spec planned = search.after_perfect(game.book, game.petition, lines[..count])

  require planned is not none

  spec moves = game.continued(lines).moves
  spec first = game.moves.size
  claim first + count <= moves.size
  claim planned == some(if count == 0 { game.petition } else { moves[first + count - 1].after })
  claim every i in first..first + count {
    search.is_perfect(game.book, moves[i].before, moves[i].line)
  }

  if count > 0 { replay_follows_plan(game, lines, count - 1) }
}

// The move with which the Clerk threw away the win for good. A saved game may have been written by
// hand, or for an older rulebook, so the Secretary may have let an earlier mistake go unpunished.
pub fn fatal_slip(game: Game) -> Move? {
  spec book = game.book
  spec had_a_chance = any move in game.moves { clerk_can_win(book, move.before) }
  claim (result is none) == (clerk_can_win(book, game.petition) or not had_a_chance)
  claim if result is some(slip) {
    game.moves.get(slip.number() - 1) == some(slip)
      and clerk_can_win(book, slip.before)
      and every move in game.moves[slip.number() - 1..] { not clerk_can_win(book, move.after) }
  }

  // The player is never blamed for the Secretary's move.
  claim if result is some(slip) { slip.before.turn == :ink }

  // The page congratulates the player when there's no slip, so that has to mean a real win.
  claim if game.ending() is some(ending) and clerk_can_win(book, Petition()) {
    (result is none) == (ending == :granted(:ink))
  }

  if clerk_can_win(game.book, game.petition) { return none }
  game.moves.last_where(move => clerk_can_win(game.book, move.before))
}

fn clerk_can_win(book: Rulebook, petition: Petition) -> Bool {
  search.forecast(book, petition) == :granted(:ink)
}

pub fn remark(case: Case, game: Game, outlook: Outlook) -> Text {
  last = game.moves.last() else return greeting(case)
  if game.ending() is some(ending) { return farewell(ending) }
  if game.awaits(:keys) { return "One moment. I am consulting the precedents…" }

  match outlook.ending {
    :granted(:keys) => "How kind. It will be on my desk within {outlook.moves.size.with_noun("move", "moves")}, with nothing outstanding."
    :shelved => "Oh dear. You shan’t have the seal now. I foresee a very high shelf."
    :granted(:ink) => excuse(last)
  }
}

// The first cases teach the game, so he lets a little advice slip.
table greeting(case: Case) -> Str {
  :goose     => "You must be the new Clerk. Get this to your desk at Ink, with no seals on it, and you win. I shan’t help."
  :window    => "Get anywhere near your desk, and I shall simply refer it to another ministry."
  :pencil    => "A referral can be referred, you know. And the last one made is the first one answered."
  :puddle    => "Options wear out. I hope you don’t mean to go round in circles until mine are gone."
  :gander    => "Another goose. I said at the time that it would set a precedent."
  :abolition => "Abolish referrals? A bold idea. I shall have to ask absolutely everyone."
  else       => "I have read this file to the very end, every way that it can end. After you."
}

table farewell(ending: Ending) -> Str {
  :granted(:ink)  => "Something has been done. In all my years of service, I never thought to see it."
  :granted(:keys) => "Refused, with regret. You are welcome to apply again."
  :shelved        => "No decision, and nobody to blame. The system works."
}

// This is for his own last move, while he's losing.
fn excuse(move: Move) -> Text {
  place = move.after.at.title
  if move.after.at.resident() is some(side) {
    return "On {if side == :ink { "your" } else { "my" }} desk, yes. But it doesn’t count while a referral remains."
  }

  match move.action {
    :forward(_) => "This is really more of a matter for {place}."
    :refer(_) if move.after.seals.size > 2 =>
      "Before anyone answers anyone, we ought to ask {place}."
    :refer(_) => "I couldn’t possibly act without hearing from {place}."
    :settle => "Very well. {place} may have its answer."
  }
}
