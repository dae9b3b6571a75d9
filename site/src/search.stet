// Looks ahead through every nested errand, to the very end of the game or just a few moves.
import ./ministries { Side }
import ./petition { Ending, Petition }
import ./rulebook { Line, Rulebook, lines_per_ministry, option_count }

// A score is above zero for a win, below it for a loss, and zero if the petition is shelved. The
// sooner the game is decided, the further it is from zero.
const best_score = option_count + 1

// What a finished game is worth to the side whose turn it would be.
fn final_score(petition: Petition) -> Int {
  // A desk is worth nothing to anyone while a referral remains.
  claim (result > 0) == (petition.at == petition.turn.desk and petition.seals.is_empty())
  claim (result < 0) == (petition.at == petition.turn.rival().desk and petition.seals.is_empty())
  claim result == 0 or result.abs() == petition.options_left + 1

  winner = petition.winner() else return 0
  size = petition.options_left + 1
  if winner == petition.turn { size } else { -size }
}

// What the game is worth to the side whose turn it is, if both play perfectly. This is the
// plain definition, which tries every move, and the search is proved to agree with it.
spec fn worth(book: Rulebook, petition: Petition) -> Int {
  minimax(book, petition, petition.options_left)
}

spec fn minimax(book: Rulebook, petition: Petition, depth: Int) -> Int {
  decreases (max(depth, 0), 1)
  claim result.abs() <= petition.options_left + 1

  if depth <= 0 or petition.ending(book) is not none { return final_score(petition) }
  max(
    max(worth_of_line(book, petition, 0, depth), worth_of_line(book, petition, 1, depth)),
    max(worth_of_line(book, petition, 2, depth), worth_of_line(book, petition, 3, depth)),
  )
}

// An option that can't be used is worth less than any that can.
spec fn worth_of_line(book: Rulebook, petition: Petition, line: Line, depth: Int) -> Int {
  decreases (max(depth, 0), 0)
  claim if depth > 0 and petition.can_use(book, line) {
    result.abs() <= petition.options_left
  } else {
    result < -best_score
  }

  if depth <= 0 or not petition.can_use(book, line) { return -best_score - 1 }
  -minimax(book, petition.after(book, line), depth - 1)
}

// Alpha-beta search, which skips the moves that can't matter between the two bounds.
fn bounded_score(book: Rulebook, petition: Petition, low: Int, high: Int) -> Int {
  proved require -best_score - 1 <= low < high <= best_score + 1
  decreases petition.options_left
  claim terminates
  claim result == worth(book, petition).clamp(low, high)

  // This far into the game, no ending can score enough to come between the bounds.
  if petition.options_left < low { return low }
  if -petition.options_left > high { return high }

  var best = low, has_moved = false
  for line in 0..lines_per_ministry {
    if not petition.can_use(book, line) { continue }
    has_moved = true
    best = -bounded_score(book, petition.after(book, line), -high, -best)
    if best == high { break }
  }

  if has_moved { best } else { final_score(petition).clamp(low, high) }
}

fn score(book: Rulebook, petition: Petition) -> Int {
  claim result == worth(book, petition)

  bounded_score(book, petition, -best_score, best_score)
}

// Whether the side whose turn it is can force a win in this many moves, counting both sides'.
pub fn can_win_within(book: Rulebook, petition: Petition, moves: Size) -> Bool {
  needed = max(petition.options_left - moves, 0) + 1
  bounded_score(book, petition, needed - 1, needed) == needed
}

// How many of the options that are open now would throw away a win or a draw.
fn count_traps(book: Rulebook, petition: Petition) -> Int {
  expected = forecast(book, petition)
  var traps = 0
  for line in petition.open_lines(book) {
    if forecast(book, petition.after(book, line)) != expected { traps += 1 }
  }

  traps
}

// A perfect move. Of several, it's the one that gives the rival the most ways to go wrong.
pub fn best_line(book: Rulebook, petition: Petition) -> Line? {
  claim (result is none) == (petition.ending(book) is not none)
  claim if result is some(line) { is_perfect(book, petition, line) }

  lines = perfect_lines(book, petition)
  if lines.size == 1 { return lines[0] }
  lines.max_by(line => count_traps(book, petition.after(book, line)))
}

fn perfect_lines(book: Rulebook, petition: Petition) -> List<Line> {
  claim every line: Line { result.has(line) == is_perfect(book, petition, line) }

  // No move is worth more than the position, so it's enough to ask which are worth as much.
  target = -score(book, petition)
  var lines = List<Line>()
  for line in 0..lines_per_ministry {
    invariant every other: Line {
      lines.has(other) == (other < line and is_perfect(book, petition, other))
    }

    if not petition.can_use(book, line) { continue }
    next = petition.after(book, line)
    if bounded_score(book, next, target, target + 1) == target { lines.push(line) }
  }

  lines
}

pub spec fn is_perfect(book: Rulebook, petition: Petition, line: Line) -> Bool {
  petition.can_use(book, line) and -worth(book, petition.after(book, line)) == worth(book, petition)
}

// How the game ends if both sides play perfectly from here.
pub fn forecast(book: Rulebook, petition: Petition) -> Ending {
  claim if petition.ending(book) is some(ending) { result == ending }
  claim (result == Ending.granted(petition.turn)) == (worth(book, petition) > 0)
  claim (result == :shelved) == (worth(book, petition) == 0)

  lead = bounded_score(book, petition, -1, 1)
  if lead == 0 { return :shelved }
  :granted(if lead > 0 { petition.turn } else { petition.turn.rival() })
}

// How many moves, counting both sides', the side that can force a win needs for it.
pub spec fn moves_to_win(book: Rulebook, petition: Petition) -> Int {
  petition.options_left + 1 - worth(book, petition).abs()
}

// Where these lines take the petition, or none unless each in its turn is a perfect move.
pub spec fn after_perfect(book: Rulebook, start: Petition, lines: [Line]) -> Petition? {
  last = lines.last() else return start
  before = try after_perfect(book, start, lines[..lines.size - 1])
  if is_perfect(book, before, last) { before.after(book, last) } else { none }
}

pub data Plan { lines: List<Line>, end: Petition }

// Both sides' best moves, from here to the end of the game.
pub fn plan(book: Rulebook, petition: Petition) -> Plan {
  claim after_perfect(book, petition, result.lines) == some(result.end)
  claim result.end.ending(book) == some(forecast(book, petition))
  claim forecast(book, petition) == :shelved or result.lines.size == moves_to_win(book, petition)

  // Nobody counts on a win unless the plan ends on their own desk with no referral left.
  claim if forecast(book, petition) is :granted(side) {
    result.end.at == side.desk and result.end.seals.is_empty()
  }

  var lines = List<Line>(), end = petition
  while best_line(book, end) is some(line) {
    invariant after_perfect(book, petition, lines) == some(end)
    invariant forecast(book, end) == forecast(book, petition)
    invariant lines.size + moves_to_win(book, end) == moves_to_win(book, petition)

    lines.push(line)
    end = end.after(book, line)
  }

  Plan { lines, end }
}

// What the game is worth to someone who sees only this many moves ahead, counting both sides'. To
// them, a game that's still running by then is like one that's shelved.
spec fn worth_within(book: Rulebook, petition: Petition, sight: Int) -> Int {
  if moves_to_win(book, petition) <= sight { worth(book, petition) } else { 0 }
}

// The bounds leave out every ending that's out of sight, so the search stops there.
fn score_within(book: Rulebook, petition: Petition, sight: Size) -> Int {
  claim result == worth_within(book, petition, sight)

  unseen = max(petition.options_left - sight, 0)
  win = bounded_score(book, petition, unseen, best_score)
  if win > unseen { return win }
  loss = bounded_score(book, petition, -best_score, -unseen)
  if loss < -unseen { loss } else { 0 }
}

pub data ForcedWin { winner: Side, moves: Int }

// The win that either side can force within sight, if there is one.
pub fn forced_win(book: Rulebook, petition: Petition, sight: Size) -> ForcedWin? {
  claim if result is some(win) {
    forecast(book, petition) == :granted(win.winner)
      and win.moves == moves_to_win(book, petition)
      and win.moves <= sight
  } else {
    forecast(book, petition) == :shelved or moves_to_win(book, petition) > sight
  }

  seen = score_within(book, petition, sight)
  if seen == 0 { return none }
  ForcedWin {
    winner: if seen > 0 { petition.turn } else { petition.turn.rival() },
    moves: petition.options_left + 1 - seen.abs(),
  }
}

// The moves that look best to someone who sees this far, from the top option down.
pub fn best_lines_within(book: Rulebook, petition: Petition, sight: Size) -> List<Line> {
  require sight > 0
  claim every line: Line {
    result.has(line) == is_best_within(book, petition, line, sight)
  }

  target = -score_within(book, petition, sight)
  var lines = List<Line>()
  for line in 0..lines_per_ministry {
    invariant every other: Line {
      lines.has(other) == (other < line and is_best_within(book, petition, other, sight))
    }

    if not petition.can_use(book, line) { continue }
    if score_within(book, petition.after(book, line), sight - 1) == target { lines.push(line) }
  }

  lines
}

pub spec fn is_best_within(book: Rulebook, petition: Petition, line: Line, sight: Int) -> Bool {
  petition.can_use(book, line)
    and -worth_within(book, petition.after(book, line), sight - 1)
      == worth_within(book, petition, sight)
}
