// Who the player can face, and how each of them chooses a move.
import json { Json }
import ./petition { Petition }
import ./rulebook { Line, Rulebook, option_count }
import ./search { forecast, is_best_within, is_perfect, moves_to_win }

// `sight` is how many moves the page looks ahead for him, counting both sides', his own first.
pub table Opponent | title: Str  | sight: Size {
  junior           | "Junior"    | 2
  deputy           | "Deputy"    | 6
  secretary        | "Secretary" | option_count
  friend           | "Friend"    | 0
}

pub Opponent is Json

pub fn Opponent.full_name(self) -> Text {
  if self == :friend { "A friend" } else { "The {@title}" }
}

// An official is one of the opponents that the page plays, whichever side he's on.
pub const officials: List<Opponent> = [:junior, :deputy, :secretary]

// His move for the side whose turn it is. A friend makes their own.
pub fn Opponent.reply(self, book: Rulebook, petition: Petition) -> Line? {
  claim (result is none) == (self == :friend or petition.ending(book) is not none)
  claim if result is some(line) { @would_play(book, petition, line) }

  // He takes the quickest win that's in sight, and puts off the longest a loss that's in sight.
  // Otherwise he makes no move after which he could see himself lose.
  claim if result is some(line) {
    spec next = petition.after(book, line)
    if forecast(book, petition) != :shelved and moves_to_win(book, petition) <= @sight {
      is_perfect(book, petition, line)
    } else {
      forecast(book, next) != :granted(next.turn) or moves_to_win(book, next) >= @sight
    }
  }

  match self {
    :junior | :deputy => search.best_lines_within(book, petition, @sight).max()
    :secretary => search.best_line(book, petition)
    :friend => none
  }
}

pub spec fn Opponent.would_play(self, book: Rulebook, petition: Petition, line: Line) -> Bool {
  match self {
    // Of the options that look alike to him, it's the one that's printed lowest.
    :junior | :deputy => is_best_within(book, petition, line, @sight) and every other: Line {
      other <= line or not is_best_within(book, petition, other, @sight)
    }
    :secretary => is_perfect(book, petition, line)
    :friend => false
  }
}
