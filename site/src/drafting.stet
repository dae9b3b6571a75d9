// Drafts rulebooks for the case files. This is a tool for whoever adds a case, and the page doesn't
// run it. A rulebook that's wholly random is usually dull, so this amends one a little at a time,
// and mostly keeps the amendments that make for a better game.
import random { Rng }
import ./dealing { deal, is_sensible, random_action, random_tops }
import ./ministries { Ministry }
import ./petition { Petition }
import ./rulebook { Line, Rulebook, lines_per_ministry, slot }
import ./search

// How much worse a game an amendment may make, at first, and still be kept. That falls to nothing
// by the last round, as in simulated annealing.
const first_tolerance = 8

// Aims for a win that takes this many moves, and has this many seals at its deepest. The same seed
// always gives the same rulebook, or none if no game was found that the Clerk can win.
pub fn draft(seed: Int, moves: Size, depth: Int, rounds: Int = 6000) -> Rulebook? {
  var rng = random.new(seed)
  var book = deal(edit rng)
  var book_merit = merit(book, moves, depth)
  for round in 0..rounds {
    proposal = amended(book, edit rng)
    proposal_merit = merit(proposal, moves, depth)
    tolerance = rng.below(1 + first_tolerance * (rounds - round) / rounds)
    if proposal_merit + tolerance >= book_merit { (book, book_merit) = (proposal, proposal_merit) }
  }

  if book_merit == unplayable { none } else { book }
}

// Rewrites a few words at one ministry.
fn amended(book: Rulebook, edit rng: Rng) -> Rulebook {
  ministry = Ministry.all[rng.below(Ministry.all.size)]
  var revised = copy book
  loop {
    line = rng.below(lines_per_ministry)
    edit option = revised.options[slot(ministry, line)]
    if rng.chance(0.5) {
      option.action = random_action(ministry, line, edit rng)
    } else {
      option.under = random_tops(ministry, edit rng)
    }

    if is_sensible(ministry, revised.printed_at(ministry)) { return revised }
  }
}

const unplayable = -1000

// How good a game this is, judged along the line that two perfect players would take.
fn merit(book: Rulebook, moves: Size, depth: Int) -> Int {
  start = Petition()
  if search.can_win_within(book, start, 2) or not search.can_win_within(book, start, moves) {
    return unplayable
  }

  lines = search.plan(book, start).lines
  var petition = Petition(), deepest = 0, tension = 0, visited = Set<Ministry>()
  for line in lines {
    tension += tension_at(book, petition)
    petition = petition.after(book, line)
    deepest = max(deepest, petition.seals.size)
    visited.add(petition.at)
  }

  tension + 2 * visited.size - 5 * (moves - lines.size) - 12 * (deepest - depth).abs()
}

// A turn is tense if the Secretary has a real choice, or if the Clerk can go wrong.
fn tension_at(book: Rulebook, petition: Petition) -> Int {
  playable =
    petition.open_lines(book).filter(line => petition.after(book, line).ending(book) is none)
  if petition.turn == :keys {
    return if playable.size > 1 { 2 } else { 0 }
  }

  playable.sum(line => danger(book, petition, line))
}

// Settling always looks like progress, so it makes the best trap.
fn danger(book: Rulebook, petition: Petition, line: Line) -> Int {
  temptation = if book.option(petition.at, line).action == :settle { 5 } else { 0 }
  match search.forecast(book, petition.after(book, line)) {
    :granted(:ink) => 0
    :shelved => 2 + temptation
    :granted(:keys) => 4 + temptation
  }
}
