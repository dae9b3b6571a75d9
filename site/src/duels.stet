// The duel in hand, and the record of the files that have been won. The browser saves these apart
// from the career, so that neither can harm the other.
import json { Json, RawJson }
import ./bout { Bout, Terms, carries_on, is_won, remembers_help }
import ./files { FileNumber, file_count }
import ./opponents { Opponent }
import ./salvage { Salvage, salvage }

pub type Duels {
  pub readonly in_hand: Bout? = none,
  // Whether the page shows the duel, if there is one, in place of the case in hand.
  is_showing: Bool = false,
  pub readonly record: Set<(Opponent, FileNumber)> = Set(),
  // Wins that this version can't read, which are kept for one that can.
  set_aside: List<RawJson> = [],
}
  claim every pub method { is_fair_duels(old self, self) }

pub Duels is Json

// What has to be true of any change to the duels.
pub spec fn is_fair_duels(was: Duels, now: Duels) -> Bool {
  keeps_record(was, now)
    and earns_record(was, now)
    and records_wins(was, now)
    and if now.in_hand is some(duel) { remembers_help(was.in_hand, duel) } else { true }
}

spec fn keeps_record(was: Duels, now: Duels) -> Bool {
  now.set_aside == was.set_aside and every win in was.record { now.record.has(win) }
}

// The record only gains the file that has just been won against an official, with no help.
spec fn earns_record(was: Duels, now: Duels) -> Bool {
  every win in now.record {
    was.record.has(win)
      or (was.in_hand is some(before)
        and now.in_hand is some(after)
        and before.terms == Terms { papers: :file(win.1), opponent: win.0 }
        and after.terms == before.terms
        and is_won(after)
        and not is_won(before)
        and not before.had_help)
  }
}

// Every such win is recorded, even if it's the opponent who delivers the petition.
spec fn records_wins(was: Duels, now: Duels) -> Bool {
  before = was.in_hand else return true
  after = now.in_hand else return false
  :file(number) = after.terms.papers else return true
  if before.had_help or is_won(before) or not is_won(after) { return true }
  now.record.has((after.terms.opponent, number))
}

pub fn Duels.new() -> Duels {
  claim result.in_hand is none and result.record.is_empty()

  Duels {}
}

// The duel, unless it's the case in hand that's showing.
pub fn Duels.showing(self) -> Bout? {
  if @is_showing { @in_hand } else { none }
}

pub fn Duels.show(edit self, is_showing: Bool) {
  claim @in_hand == old @in_hand and identical(@record, old @record)
  claim @showing() == if is_showing { @in_hand } else { none }

  @is_showing = is_showing
}

pub fn Duels.start(edit self, terms: Terms) {
  claim @showing() == Bout { terms } and identical(@record, old @record)

  @in_hand = Bout { terms }
  @is_showing = true
}

// Takes the duel as it now stands, and records a file that has just been won with no help.
pub fn Duels.keep(edit self, bout: Bout) {
  proved require @in_hand is some(duel) and carries_on(duel, bout)
  claim @in_hand == bout and (@showing() is none) == (old @showing() is none)
  claim if old @in_hand == bout { identical(self, old self) }

  if bout.terms.papers is :file(number)
      and not bout.had_help
      and bout.has_won_since(@in_hand else never) {
    @record.add((bout.terms.opponent, number))
  }

  @in_hand = bout
}

pub fn Duels.files_won(self, opponent: Opponent) -> Int { @record.count(win => win.0 == opponent) }

// The next file that isn't on his record, going round from the last to the first.
pub fn Duels.next_file(self, opponent: Opponent, after: FileNumber) -> FileNumber? {
  claim (result is none) == every number: FileNumber { @record.has((opponent, number)) }
  claim if result is some(next) {
    not @record.has((opponent, next)) and every number: FileNumber {
      is_skipped = if after < next {
        after < number < next
      } else {
        after < number or number < next
      }

      if is_skipped { @record.has((opponent, number)) }
    }
  }

  for number in after + 1..=file_count {
    if not @record.has((opponent, number)) { return number }
  }

  for number in 1..=after {
    if not @record.has((opponent, number)) { return number }
  }

  none
}

fn salvage_duels(text: Str) -> Salvage<Duels, (Opponent, FileNumber)>? { salvage(text, "record") }

pub fn read_duels(text: Str) -> Duels? {
  found = try salvage_duels(text)
  Duels { ..(found.rest else Duels()), record: Set.of(found.wins), set_aside: found.set_aside }
}

pub fn loses_record(text: Str) -> Bool { salvage_duels(text)?.loses_wins else true }
