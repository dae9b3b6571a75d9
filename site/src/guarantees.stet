// What follows from the rules over a whole run of moves. These are proved for every rulebook and
// every way of playing, and never run.
import ./ministries { Official }
import ./petition { Petition }
import ./rulebook { Line, Rulebook, option_count }
import ./search { best_line, forecast, moves_to_win }

// However many moves are attempted, no more than 36 can be made.
pub proof fn every_game_ends(book: Rulebook, attempts: [Line]) {
  claim moves_made(book, attempts) <= option_count
}

fn moves_made(book: Rulebook, attempts: [Line]) -> Int {
  claim result <= option_count

  var petition = Petition(), made = 0
  for line in attempts {
    // Each move is paid for with one option, and there are only so many.
    invariant made + petition.options_left == option_count

    if petition.can_use(book, line) {
      petition = petition.after(book, line)
      made += 1
    }
  }

  made
}

// Whatever is done during an errand, and however many others are nested in it, the move that takes
// its seal off brings the petition back to the issuer, with the older seals just as they were.
pub proof fn every_errand_comes_home(
  book: Rulebook,
  start: Petition,
  referral: Line,
  attempts: [Line],
) {
  require start.can_use(book, referral) and book.option(start.at, referral).action is :refer(_)
  claim if end_of_errand(book, start.after(book, referral), attempts) is some(end) {
    end.at == start.at and end.seals == start.seals
  }
}

// Plays on until the stack is first lower than it is now, if it ever is.
fn end_of_errand(book: Rulebook, start: Petition, attempts: [Line]) -> Petition? {
  claim if result is some(end) { end.seals + [end.at] == start.seals }

  var petition = start
  for line in attempts {
    invariant petition.seals.size >= start.seals.size
      and petition.seals[..start.seals.size] == start.seals

    if petition.can_use(book, line) { petition = petition.after(book, line) }
    if petition.seals.size < start.seals.size { return petition }
  }

  none
}

// Once the Secretary has boasted of a win, nothing that the Clerk tries can end the game in any
// other way, or make it last longer than he said.
pub proof fn every_boast_is_kept(book: Rulebook, start: Petition, attempts: [Line]) {
  require forecast(book, start) == :granted(:secretary)

  spec end = against_secretary(book, start, attempts)
  spec made = start.options_left - end.options_left
  claim made <= moves_to_win(book, start)
  claim if made == moves_to_win(book, start) or end.ending(book) is not none {
    end.at == Official.secretary.desk and end.seals.is_empty()
  }
}

// On his turns, the Secretary's own choice takes the place of the attempt.
fn against_secretary(book: Rulebook, start: Petition, attempts: [Line]) -> Petition {
  proved require forecast(book, start) == :granted(:secretary)
  claim is_on_schedule(book, start, result)

  var petition = start
  for attempt in attempts {
    invariant is_on_schedule(book, start, petition)

    best = best_line(book, petition) else break
    line = if petition.turn == :secretary { best } else { attempt }
    if petition.can_use(book, line) { petition = petition.after(book, line) }
  }

  petition
}

spec fn is_on_schedule(book: Rulebook, start: Petition, now: Petition) -> Bool {
  made = start.options_left - now.options_left
  forecast(book, now) == :granted(:secretary)
    and made + moves_to_win(book, now) <= moves_to_win(book, start)
}
