// The player's career as the Clerk: the case in hand, and how far it has got.
import ./cases { Case }
import ./game { Game }
import ./ministries { Official }
import ./rulebook { Line }

// Only the moves are kept. The petition is worked out from them, so it always obeys the rules.
pub data Career { case: Case = :goose, lines: List<Line> = [] }

pub fn Career.game(self) -> Game { Game(@case.rulebook()).continued(@lines) }

// Does nothing unless it's this official's turn and the option can be used.
pub fn Career.play(edit self, official: Official, line: Line) {
  var game = @game()
  if game.awaits(official) and game.play(line) { @lines = game.lines() }
}

pub fn Career.open(edit self, case: Case) {
  @case = case
  @lines = []
}

// Goes back to just before the move with this number, counting from 1.
pub fn Career.rewind_to(edit self, number: Int) {
  if 1 <= number <= @lines.size { @lines.truncate(number - 1) }
}
