// Looks ahead to the very end of the game, through every nested errand.
import ./petition { Ending, Petition }
import ./rulebook { Line, Rulebook, option_count }

// A score is above zero for a win, below it for a loss, and zero if the petition is shelved. The
// sooner the game is decided, the further it is from zero.
const best_score = option_count + 1

// What a finished game is worth to the official whose turn it would be.
fn final_score(petition: Petition) -> Int {
  winner = petition.winner() else return 0
  size = petition.options_left + 1
  if winner == petition.turn { size } else { -size }
}

// What the game is worth to the official whose turn it is, if both play perfectly. This is the
// plain definition, which tries every move, and the search is proved to agree with it.
spec fn worth(book: Rulebook, petition: Petition) -> Int {
  minimax(book, petition, petition.options_left)
}

spec fn minimax(book: Rulebook, petition: Petition, depth: Int) -> Int {
  decreases (max(depth, 0), 1)
  claim -best_score <= result <= best_score

  if depth <= 0 or petition.ending(book) is not none { return final_score(petition) }
  max(
    max(worth_of_line(book, petition, 0, depth), worth_of_line(book, petition, 1, depth)),
    max(worth_of_line(book, petition, 2, depth), worth_of_line(book, petition, 3, depth)),
  )
}

// An option that can't be used is worth less than any that can.
spec fn worth_of_line(book: Rulebook, petition: Petition, line: Line, depth: Int) -> Int {
  decreases (max(depth, 0), 0)
  claim result <= best_score
  claim (depth > 0 and petition.can_use(book, line)) == (result >= -best_score)

  if depth <= 0 or not petition.can_use(book, line) { return -best_score - 1 }
  -minimax(book, petition.after(book, line), depth - 1)
}

// Alpha-beta search, which skips the moves that can't matter between the two bounds.
fn bounded_score(book: Rulebook, petition: Petition, low: Int, high: Int) -> Int {
  proved require -best_score <= low < high <= best_score
  decreases petition.options_left
  claim terminates
  claim result == worth(book, petition).clamp(low, high)

  var best = low, has_moved = false
  for line in 0..4 {
    if not petition.can_use(book, line) { continue }
    has_moved = true
    best = -bounded_score(book, petition.after(book, line), -high, -best)
    if best == high { break }
  }

  if has_moved { best } else { final_score(petition).clamp(low, high) }
}

pub fn score(book: Rulebook, petition: Petition) -> Int {
  claim result == worth(book, petition)
  claim terminates

  bounded_score(book, petition, -best_score, best_score)
}

// How many of the options that are open now would throw away a win or a draw.
fn count_traps(book: Rulebook, petition: Petition) -> Int {
  prospect = forecast(book, petition)
  var traps = 0
  for line in petition.open_lines(book) {
    if forecast(book, petition.after(book, line)) != prospect { traps += 1 }
  }

  traps
}

// A perfect move. Of several, it's the one that gives the rival the most ways to go wrong.
pub fn best_line(book: Rulebook, petition: Petition) -> Line? {
  claim (result is none) == (petition.ending(book) is not none)
  claim if result is some(line) {
    petition.can_use(book, line)
      and -worth(book, petition.after(book, line)) == worth(book, petition)
  }

  target = score(book, petition)
  var best: Line? = none, most_traps = 0
  for line in 0..4 {
    if not petition.can_use(book, line) { continue }
    next = petition.after(book, line)
    if -score(book, next) != target { continue }
    traps = count_traps(book, next)
    if best is none or traps > most_traps {
      best = line
      most_traps = traps
    }
  }

  best
}

// How the game ends if both officials play perfectly from here.
pub fn forecast(book: Rulebook, petition: Petition) -> Ending {
  claim if petition.ending(book) is some(ending) { result == ending }

  outlook = score(book, petition)
  if outlook == 0 { return :shelved }
  :granted(if outlook > 0 { petition.turn } else { petition.turn.rival() })
}

pub data Plan { lines: List<Line>, end: Petition }

// Both officials' best moves, from here to the end of the game.
pub fn plan(book: Rulebook, petition: Petition) -> Plan {
  claim result.end.ending(book) == some(forecast(book, petition))

  // Nobody counts on a win unless the plan ends on their own desk with no referral left.
  claim if forecast(book, petition) is :granted(official) {
    result.end.at == official.desk and result.end.seals.is_empty()
  }

  var lines = List<Line>(), end = petition
  while best_line(book, end) is some(line) {
    invariant forecast(book, end) == forecast(book, petition)

    lines.push(line)
    end = end.after(book, line)
  }

  Plan { lines, end }
}
