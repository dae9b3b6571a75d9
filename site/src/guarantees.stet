// What follows from the rules over a whole run of moves. These are proved for every rulebook and
// every way of playing, and never run.
import ./career { Career }
import ./desk { Desk, Step }
import ./duels { Duels }
import ./ministries { Side }
import ./opponents { Opponent }
import ./petition { Petition }
import ./rulebook { Line, Rulebook, option_count }
import ./search { forecast, moves_to_win }

// However many moves are attempted, no more than 36 can be made.
pub proof fn every_game_ends(book: Rulebook, attempts: [Line]) {
  claim moves_made(book, attempts) <= option_count
}

fn moves_made(book: Rulebook, attempts: [Line]) -> Int {
  claim result <= option_count

  var petition = Petition(), made = 0
  for line in attempts {
    // Each move is paid for with one option, and there are only so many.
    invariant made + petition.options_left == option_count

    if petition.can_use(book, line) {
      petition = petition.after(book, line)
      made += 1
    }
  }

  made
}

// Whatever is done during an errand, and however many others are nested in it, the move that takes
// its seal off brings the petition back to the issuer, with the older seals just as they were.
pub proof fn every_errand_comes_home(
  book: Rulebook,
  start: Petition,
  referral: Line,
  attempts: [Line],
) {
  require start.can_use(book, referral) and book.option(start.at, referral).action is :refer(_)
  claim if end_of_errand(book, start.after(book, referral), attempts) is some(end) {
    end.at == start.at and end.seals == start.seals
  }
}

// Plays on until the stack is first lower than it is now, if it ever is.
fn end_of_errand(book: Rulebook, start: Petition, attempts: [Line]) -> Petition? {
  claim if result is some(end) { end.seals + [end.at] == start.seals }

  var petition = start
  for line in attempts {
    invariant petition.seals.size >= start.seals.size
      and petition.seals[..start.seals.size] == start.seals

    if petition.can_use(book, line) { petition = petition.after(book, line) }
    if petition.seals.size < start.seals.size { return petition }
  }

  none
}

// Once an official can see a win for his side, at either desk, nothing that his rival tries can end
// the game in any other way, or make it last longer than he said. The Secretary sees every win that
// can be forced, so this is also how a player who moves as he would wins a file.
pub proof fn every_boast_is_kept(
  official: Opponent,
  side: Side,
  book: Rulebook,
  start: Petition,
  attempts: [Line],
) {
  require official != :friend and forecast(book, start) == :granted(side)
  require official == :secretary or moves_to_win(book, start) <= official.sight

  spec end = played_against(official, side, book, start, attempts)
  spec made = start.options_left - end.options_left
  claim made <= moves_to_win(book, start)
  claim if made == moves_to_win(book, start) or end.ending(book) is not none {
    end.at == side.desk and end.seals.is_empty()
  }
}

// On his turns, the official's own choice takes the place of the attempt.
fn played_against(
  official: Opponent,
  side: Side,
  book: Rulebook,
  start: Petition,
  attempts: [Line],
) -> Petition {
  proved require forecast(book, start) == :granted(side)
  proved require moves_to_win(book, start) <= official.sight
  claim is_on_schedule(side, book, start, result)

  var petition = start
  for attempt in attempts {
    invariant is_on_schedule(side, book, start, petition)

    reply = official.reply(book, petition) else break
    line = if petition.turn == side { reply } else { attempt }
    if petition.can_use(book, line) { petition = petition.after(book, line) }
  }

  petition
}

spec fn is_on_schedule(side: Side, book: Rulebook, start: Petition, now: Petition) -> Bool {
  made = start.options_left - now.options_left
  forecast(book, now) == :granted(side)
    and made >= 0
    and made + moves_to_win(book, now) <= moves_to_win(book, start)
}

// An examiner watches any steps at all, and keeps their own note of the help that's seen in each
// run of a case. This returns false if a distinction is ever given for a run that they've noted.
pub fn every_distinction_is_earned(career: Career, duels: Duels, steps: [Step]) -> Bool {
  claim result

  var desk = Desk { career, duels }, saw_help = career.in_hand.had_help
  for step in steps {
    invariant if saw_help { desk.career.in_hand.had_help }
    invariant if desk.help is not none { desk.bout().had_help }

    next = desk.after(step)
    if saw_help and gains_distinction(desk.career, next.career) { return false }

    // A new run starts when the player gives up every move.
    moves = next.career.in_hand.game().moves.size
    if moves < desk.career.in_hand.game().moves.size { saw_help = moves > 0 }
    if starts_case(desk, step) { saw_help = false }
    if next.help is not none and next.tray() == :case { saw_help = true }
    desk = next
  }

  true
}

fn gains_distinction(was: Career, now: Career) -> Bool {
  now.awards.any((case, award) => award == :distinction and was.awards.get(case) != :distinction)
}

fn starts_case(desk: Desk, step: Step) -> Bool {
  if step is :open(case) {
    return case != desk.career.case() or desk.career.in_hand.game().ending() is not none
  }

  step == :start_again and desk.sketch is none and desk.tray() == :case
}

// The same examiner watches the duel. This returns false if the record ever loses a file, or gains
// one in a run that they've noted.
pub fn every_record_is_earned(career: Career, duels: Duels, steps: [Step]) -> Bool {
  claim result

  var desk = Desk { career, duels }, saw_help = duels.in_hand?.had_help == true
  for step in steps {
    invariant if saw_help { desk.duels.in_hand?.had_help == true }
    invariant if desk.help is not none { desk.bout().had_help }

    next = desk.after(step)
    if desk.duels.record.any(win => not next.duels.record.has(win)) { return false }
    if saw_help and next.duels.record.any(win => not desk.duels.record.has(win)) { return false }

    // A new run starts when the player gives up every move of their own.
    if desk.tray() == :duel and next.tray() == :duel {
      moves = next.bout().game().moves.size
      if moves < desk.bout().game().moves.size {
        saw_help = moves >= next.bout().terms.first_move()
      }

      if step == :start_again and desk.sketch is none { saw_help = false }
    }

    if step is :start_duel(_) { saw_help = false }
    if next.help is not none and next.tray() == :duel { saw_help = true }
    desk = next
  }

  true
}
