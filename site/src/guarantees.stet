// What follows from the rules over a whole run of moves. These are proved for every rulebook and
// every way of playing, and never run.
import ./petition { Petition }
import ./rulebook { Line, Rulebook, option_count }

// However many moves are attempted, no more than 36 can be made.
pub proof fn every_game_ends(book: Rulebook, attempts: [Line]) {
  claim moves_made(book, attempts) <= option_count
}

fn moves_made(book: Rulebook, attempts: [Line]) -> Int {
  claim result <= option_count

  var petition = Petition(), made = 0
  for line in attempts {
    // Each move is paid for with one option, and there are only so many.
    invariant made + petition.options_left == option_count

    if petition.can_use(book, line) {
      petition = petition.after(book, line)
      made += 1
    }
  }

  made
}

// Whatever is done during an errand, and however many others are nested in it, the move that takes
// its seal off brings the petition back to the issuer, with the older seals just as they were.
pub proof fn every_errand_comes_home(
  book: Rulebook,
  start: Petition,
  referral: Line,
  attempts: [Line],
) {
  require start.can_use(book, referral) and book.option(start.at, referral).action is :refer(_)
  claim if end_of_errand(book, start.after(book, referral), attempts) is some(end) {
    end.at == start.at and end.seals == start.seals
  }
}

// Plays on until the stack is first lower than it is now, if it ever is.
fn end_of_errand(book: Rulebook, start: Petition, attempts: [Line]) -> Petition? {
  claim if result is some(end) { end.seals + [end.at] == start.seals }

  var petition = start
  for line in attempts {
    invariant petition.seals.size >= start.seals.size
      and petition.seals[..start.seals.size] == start.seals

    if petition.can_use(book, line) { petition = petition.after(book, line) }
    if petition.seals.size < start.seals.size { return petition }
  }

  none
}
