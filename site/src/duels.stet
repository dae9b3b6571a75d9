// The duel in hand, and the record of the files that have been won. The browser saves these apart
// from the career, so that neither can harm the other.
import json { Json, RawJson }
import ./bout { Bout, Terms }
import ./files { FileNumber, file_count }
import ./game { replay_restores }
import ./ministries { Side }
import ./opponents { Opponent }
import ./rulebook { Line }
import ./salvage { Salvage, salvage }

pub type Duels {
  pub readonly in_hand: Bout? = none,
  // Whether the page shows the duel, if there is one, in place of the case in hand.
  is_showing: Bool = false,
  pub readonly record: Set<(Opponent, FileNumber)> = Set(),
  // Wins that this version can't read, which are kept for one that can.
  set_aside: List<RawJson> = [],
}
  claim every pub method { is_fair_duel(old self, self) }

pub Duels is Json

// What has to be true of any change to the duels.
pub spec fn is_fair_duel(was: Duels, now: Duels) -> Bool {
  keeps_record(was, now)
    and earns_record(was, now)
    and records_wins(was, now)
    and remembers_help(was, now)
}

spec fn keeps_record(was: Duels, now: Duels) -> Bool {
  now.set_aside == was.set_aside and every win in was.record { now.record.has(win) }
}

// The record only gains the file that has just been won against an official, with no help.
spec fn earns_record(was: Duels, now: Duels) -> Bool {
  every win in now.record {
    was.record.has(win)
      or (was.in_hand is some(before)
        and now.in_hand is some(after)
        and before.terms == Terms { papers: :file(win.1), opponent: win.0 }
        and after.terms == before.terms
        and is_won(after)
        and not is_won(before)
        and not before.had_help)
  }
}

// Every such win is recorded, even if it's the opponent who delivers the petition.
spec fn records_wins(was: Duels, now: Duels) -> Bool {
  before = was.in_hand else return true
  after = now.in_hand else return false
  :file(number) = after.terms.papers else return true
  if before.had_help or is_won(before) or not is_won(after) { return true }
  now.record.has((after.terms.opponent, number))
}

// Taking a move back counts as help, and help is only forgiven when every move of the player's is
// given up too.
spec fn remembers_help(was: Duels, now: Duels) -> Bool {
  after = now.in_hand else return true
  is_clean = was.in_hand is some(before)
    and before.terms == after.terms
    and not before.had_help
    and after.game().extends(before.game())
  is_clean or after.had_help or after.lines.size < after.terms.first_move()
}

// Fair changes add up to a fair one, so long as they only carry on a duel that hasn't ended.
pub proof fn stays_fair_duel(first: Duels, next: Duels, last: Duels) {
  require is_fair_duel(first, next) and is_fair_duel(next, last)
  require first.in_hand is some(a)
    and next.in_hand is some(b)
    and last.in_hand is some(c)
    and a.game().ending() is none
    and b.game().ending() is none
    and c.game().extends(a.game())
    and a.terms == b.terms == c.terms
    and a.had_help == b.had_help
    and b.had_help == c.had_help
  claim is_fair_duel(first, last)
}

// The player has beaten an official.
spec fn is_won(duel: Bout) -> Bool {
  player = duel.terms.player() else return false
  duel.game().petition.at == player.desk and duel.game().petition.seals.is_empty()
}

pub fn Duels.new() -> Duels {
  claim result.in_hand is none and result.record.is_empty()

  Duels {}
}

fn salvage_duels(text: Str) -> Salvage<Duels, (Opponent, FileNumber)>? { salvage(text, "record") }

pub fn read_duels(text: Str) -> Duels? {
  found = try salvage_duels(text)
  Duels { ..(found.rest else Duels()), record: Set.of(found.wins), set_aside: found.set_aside }
}

pub fn loses_record(text: Str) -> Bool { salvage_duels(text)?.loses_wins else true }

// The duel, unless it's the case in hand that's showing.
pub fn Duels.showing(self) -> Bout? {
  if @is_showing { @in_hand } else { none }
}

pub fn Duels.show(edit self, is_showing: Bool) {
  claim @in_hand == old @in_hand and identical(@record, old @record)
  claim @showing() == if is_showing { @in_hand } else { none }

  @is_showing = is_showing
}

pub fn Duels.start(edit self, terms: Terms) {
  claim @showing() == Bout { terms } and identical(@record, old @record)

  @in_hand = Bout { terms }
  @is_showing = true
}

// Does nothing unless it's this side's turn and the option can be used.
pub fn Duels.play(edit self, side: Side, line: Line) {
  edit duel = @in_hand else return
  var game = duel.game()
  if not game.awaits(side) or not game.play(line) { return }
  duel.lines = game.lines()
  proof replay_restores(game, duel.lines)

  player = duel.terms.player() else return
  if duel.terms.papers is :file(number)
      and game.ending() == :granted(player)
      and not duel.had_help {
    @record.add((duel.terms.opponent, number))
  }
}

// Goes back to just before the move with this number, counting from 1.
pub fn Duels.rewind_to(edit self, number: Int) {
  edit duel = @in_hand else return
  spec before = duel.game()
  if not (1 <= number <= duel.game().moves.size) { return }
  duel.lines.truncate(number - 1)
  proof replay_restores(before, duel.lines)

  // Going back to the player's first move is the same as starting again.
  duel.had_help = number > duel.terms.first_move()
}

pub fn Duels.accept_help(edit self) {
  if edit @in_hand is some(duel) { duel.had_help = true }
}

pub fn Duels.files_won(self, opponent: Opponent) -> Int { @record.count(win => win.0 == opponent) }

// The next file that isn't on his record, going round from the last to the first.
pub fn Duels.next_file(self, opponent: Opponent, after: FileNumber) -> FileNumber? {
  claim (result is none) == every number: FileNumber { @record.has((opponent, number)) }
  claim if result is some(next) {
    not @record.has((opponent, next)) and every number: FileNumber {
      is_skipped = if after < next {
        after < number < next
      } else {
        after < number or number < next
      }

      if is_skipped { @record.has((opponent, number)) }
    }
  }

  for number in after + 1..=file_count {
    if not @record.has((opponent, number)) { return number }
  }

  for number in 1..=after {
    if not @record.has((opponent, number)) { return number }
  }

  none
}
