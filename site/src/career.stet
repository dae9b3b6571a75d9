// The player's career as the Clerk: the case in hand, and those that have been won. This is what
// the browser saves.
import json { Json, RawJson }
import ./bout { Bout, Terms }
import ./cases { Case }
import ./game { Game, replay_restores }
import ./ministries { Side }
import ./rulebook { Line }
import ./salvage { Salvage, salvage }

// A distinction is for a win from the first move with no help.
pub type Award = pass | distinction
pub Award is Json

// Only the moves are kept. The petition is worked out from them, so it always obeys the rules.
pub type Career {
  pub readonly case: Case = :goose,
  pub readonly lines: List<Line> = [],
  pub readonly had_help: Bool = false,
  pub readonly awards: Map<Case, Award> = Map(),
  // Awards that this version can't read, which are kept for one that can.
  set_aside: List<RawJson> = [],
}
  claim every pub method { is_fair(old self, self) }

pub Career is Json

// What has to be true of any change to a career.
pub spec fn is_fair(was: Career, now: Career) -> Bool {
  keeps_awards(was, now)
    and earns_awards(was, now)
    and rewards_wins(was, now)
    and remembers_help(was, now)
}

// No award is lost or lowered.
spec fn keeps_awards(was: Career, now: Career) -> Bool {
  now.set_aside == was.set_aside and every case, award in was.awards {
    now.awards.get(case) == award or now.awards.get(case) == :distinction
  }
}

// A new or higher award is for a game that has just been won, and a distinction needs no help.
spec fn earns_awards(was: Career, now: Career) -> Bool {
  every case: Case {
    if now.awards.get(case) != was.awards.get(case) {
      case == was.case
        and case == now.case
        and now.is_won()
        and not was.is_won()
        and (now.awards.get(case) == :pass or not was.had_help)
    }
  }
}

// Every win is rewarded, even if it's the Secretary who delivers the petition.
spec fn rewards_wins(was: Career, now: Career) -> Bool {
  if was.is_won() or not now.is_won() { return true }
  now.awards.has(now.case) and (was.had_help or now.awards.get(now.case) == :distinction)
}

// Taking a move back counts as help, and help is only forgiven when every move is given up too.
spec fn remembers_help(was: Career, now: Career) -> Bool {
  was_helped = was.had_help or not now.game().extends(was.game())
  not was_helped or now.had_help or now.lines.is_empty()
}

// Fair changes add up to a fair one, so long as they only carry on a game that hasn't been won.
pub proof fn stays_fair(first: Career, next: Career, last: Career) {
  require is_fair(first, next) and is_fair(next, last)
  require not first.is_won() and not next.is_won() and last.game().extends(first.game())
  require first.case == next.case
    and first.had_help == next.had_help
    and next.had_help == last.had_help
  claim is_fair(first, last)
}

pub spec fn Career.is_won(self) -> Bool {
  @game().petition.at == Side.ink.desk and @game().petition.seals.is_empty()
}

pub fn Career.new() -> Career {
  claim result.awards.is_empty() and result.lines.is_empty() and not result.had_help

  Career {}
}

fn salvage_career(text: Str) -> Salvage<Career, (Case, Award)>? { salvage(text, "awards") }

pub fn read_career(text: Str) -> Career? {
  found = try salvage_career(text)
  var career = Career { ..(found.rest else Career()), set_aside: found.set_aside }
  for (case, award) in found.wins {
    if career.awards.get(case) != :distinction { career.awards[case] = award }
  }

  career
}

pub fn loses_awards(text: Str) -> Bool { salvage_career(text)?.loses_wins else true }

// A case is always played against the Secretary.
pub fn Career.bout(self) -> Bout {
  Bout {
    terms: Terms { papers: :case(@case), opponent: :secretary },
    lines: @lines,
    had_help: @had_help,
  }
}

pub fn Career.game(self) -> Game { @bout().game() }

// Does nothing unless it's this side's turn and the option can be used.
pub fn Career.play(edit self, side: Side, line: Line) {
  spec before = old @game()
  claim if before.petition.turn == side and before.petition.can_use(before.book, line) {
    @lines == before.lines() + [line]
      and @game().extends(before)
      and @game().petition == before.petition.after(before.book, line)
  } else {
    identical(self, old self)
  }

  claim @case == old @case and @had_help == old @had_help

  var game = @game()
  if not game.awaits(side) or not game.play(line) { return }
  @lines = game.lines()
  proof replay_restores(game, @lines)
  if game.ending() == :granted(:ink) { @record_win() }
}

fn Career.record_win(edit self) {
  if not @had_help {
    @awards[@case] = :distinction
  } else if not @awards.has(@case) {
    @awards[@case] = :pass
  }
}

pub fn Career.open(edit self, case: Case) {
  claim @case == case and @lines.is_empty() and not @had_help

  @case = case
  @lines = []
  @had_help = false
}

// Goes back to just before the move with this number, counting from 1.
pub fn Career.rewind_to(edit self, number: Int) {
  spec before = old @game()
  claim if 1 <= number <= before.moves.size {
    @case == old @case
      and @game().moves == before.moves[..number - 1]
      and @game().petition == before.moves[number - 1].before
      and @had_help == (number > 1)
  } else {
    identical(self, old self)
  }

  if not (1 <= number <= @game().moves.size) { return }
  @lines.truncate(number - 1)
  proof replay_restores(before, @lines)

  // Going all the way back is the same as starting again.
  @had_help = number > 1
}

pub fn Career.accept_help(edit self) {
  claim identical(self, Career { ..old self, had_help: true })

  @had_help = true
}

// The next case that hasn't been won, going round to any that were skipped.
pub fn Career.next_case(self) -> Case? {
  unwon = Case.all.filter(case => not @awards.has(case))
  unwon.first_where(case => case.number() > @case.number()) else unwon.first()
}
