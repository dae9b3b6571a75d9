// The player's career as the Clerk: the case in hand, and those that have been won. This is what
// the browser saves.
import json { Json }
import ./cases { Case }
import ./game { Game }
import ./ministries { Official }
import ./rulebook { Line }

// A distinction is for a win from the first move with no help.
pub type Award = pass | distinction
pub Award is Json

// Only the moves are kept. The petition is worked out from them, so it always obeys the rules.
pub data Career {
  case: Case = :goose,
  lines: List<Line> = [],
  had_help: Bool = false,
  awards: Map<Case, Award> = Map(),
}

pub Career is Json

pub fn Career.game(self) -> Game { Game(@case.rulebook()).continued(@lines) }

// Does nothing unless it's this official's turn and the option can be used.
pub fn Career.play(edit self, official: Official, line: Line) {
  var game = @game()
  if not game.awaits(official) or not game.play(line) { return }
  @lines = game.lines()
  if game.ending() == :granted(:clerk) { @record_win() }
}

fn Career.record_win(edit self) {
  if not @had_help {
    @awards[@case] = :distinction
  } else if not @awards.has(@case) {
    @awards[@case] = :pass
  }
}

pub fn Career.open(edit self, case: Case) {
  @case = case
  @lines = []
  @had_help = false
}

// Goes back to just before the move with this number, counting from 1.
pub fn Career.rewind_to(edit self, number: Int) {
  if not (1 <= number <= @lines.size) { return }
  @lines.truncate(number - 1)

  // Going all the way back is the same as starting again.
  @had_help = number > 1
}

// The next case that hasn't been won, going round to any that were skipped.
pub fn Career.next_case(self) -> Case? {
  unwon = Case.all.filter(case => not @awards.has(case))
  unwon.first_where(case => case.number() > @case.number()) else unwon.first()
}
