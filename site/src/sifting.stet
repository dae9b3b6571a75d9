// Finds seeds for the files. This is a tool for whoever adds some, and the page doesn't run it.
// Most rulebooks that are dealt at random make dull games, so it deals until it gets a good one.
import random
import ./dealing { deal }
import ./game { Game }
import ./ministries { Side }
import ./opponents { Opponent }
import ./outlook { foresee }
import ./petition { Petition }
import ./rulebook { Rulebook }
import ./search

const fewest_moves = 7
const most_moves = 16
const most_shelved = 0.25

// No search can take longer than trying every game, so this keeps the page quick at every move.
const most_positions = 30_000

// The first seed after this one that deals a good game, in which this side can force a win.
pub fn next_seed(after: Int, favorite: Side) -> Int {
  var seed = after
  loop {
    seed += 1
    var rng = random.new(seed)
    if is_good(deal(edit rng), favorite) { return seed }
  }
}

fn is_good(book: Rulebook, favorite: Side) -> Bool {
  start = Petition()
  win = search.forced_win(book, start, most_moves) else return false

  // The win is long enough even if the opponent's opening move isn't counted.
  opening = if favorite == start.turn { 0 } else { 1 }
  win.winner == favorite
    and win.moves - opening >= fewest_moves
    and count_positions(book, start, most_positions) <= most_positions
    and shelved_share(book, start, favorite) <= most_shelved
    and has_twists(book, favorite)
}

// This stops counting once it's past the limit.
fn count_positions(book: Rulebook, petition: Petition, limit: Int) -> Int {
  var count = 1
  for line in petition.open_lines(book) {
    if count > limit { break }
    count += count_positions(book, petition.after(book, line), limit - count)
  }

  count
}

// How often the Junior's games end shelved, against a player who looks 4 moves ahead and picks at
// random among equals.
fn shelved_share(book: Rulebook, petition: Petition, favorite: Side) -> F64 {
  reply = Opponent.junior.reply(book, petition)
    else return if petition.winner() is none { 1.0 } else { 0.0 }
  if petition.turn != favorite {
    return shelved_share(book, petition.after(book, reply), favorite)
  }

  lines = search.best_lines_within(book, petition, 4)
  lines.sum(line => shelved_share(book, petition.after(book, line), favorite)) / F64(lines.size)
}

// Whether perfect play makes a referral, and passes a turn at which the win could be lost.
fn has_twists(book: Rulebook, favorite: Side) -> Bool {
  moves = foresee(Game(book)).moves
  moves.any(move => move.action is :refer(_))
    and moves.any(move => can_slip(book, move.before, favorite))
}

fn can_slip(book: Rulebook, petition: Petition, favorite: Side) -> Bool {
  petition.open_lines(book)
    .any(line => search.forecast(book, petition.after(book, line)) != :granted(favorite))
}
