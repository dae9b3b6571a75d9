// A bout is one game between particular people, whether it's a duel or the case in hand.
import json { Json }
import ./cases { Case }
import ./files { FileNumber }
import ./game { Game, Move }
import ./ministries { Side }
import ./opponents { Opponent }
import ./petition { Petition }
import ./rulebook { Line, Rulebook, option_count }
import ./search

pub type Papers = case(Case) | file(FileNumber)
pub Papers is Json

pub fn Papers.rulebook(self) -> Rulebook {
  match self {
    :case(case) => case.rulebook()
    :file(number) => files.rulebook(number)
  }
}

pub fn Papers.title(self) -> Text {
  match self {
    :case(case) => case.title
    :file(number) => "File {number}"
  }
}

pub fn Papers.plea(self) -> Text {
  match self {
    :case(case) => cases.plea(case)
    :file(number) => files.plea(number)
  }
}

// The side that can force a win.
pub fn Papers.favorite(self) -> Side {
  if self is :file(number) { files.player(number) } else { :ink }
}

// How long that takes, counting both sides' moves, when neither makes a mistake.
pub fn Papers.moves(self) -> Int {
  if self is :case(case) { return case.moves }
  win = search.forced_win(@rulebook(), Petition(), option_count) else panic("every file can be won")
  win.moves
}

pub data Terms { papers: Papers, opponent: Opponent }
pub Terms is Json

// The side that the page calls "you", or none if two friends are sharing the screen.
pub fn Terms.player(self) -> Side? {
  claim (result is none) == (@opponent == :friend)
  claim (result == some(Side.keys))
    == (@opponent != :friend and @papers is :file(number) and number % 2 == 0)

  if @opponent == :friend { none } else { @papers.favorite() }
}

// Whether a person moves for this side, and not the page.
pub fn Terms.is_human(self, side: Side) -> Bool { @player() != side.rival() }

// The number of the first move that a person makes.
pub fn Terms.first_move(self) -> Int {
  if @is_human(:ink) { 1 } else { 2 }
}

pub data Bout { terms: Terms, lines: List<Line> = [], had_help: Bool = false }
pub Bout is Json

pub fn Bout.game(self) -> Game { Game(@terms.papers.rulebook()).continued(@lines) }

pub fn Terms.awaits_human(self, game: Game) -> Bool {
  game.ending() is none and @is_human(game.petition.turn)
}

pub fn Terms.awaits_page(self, game: Game) -> Bool {
  game.ending() is none and not @is_human(game.petition.turn)
}

// Whether this could really be the next move. A person may use any open option, but an official
// only makes the move that he chooses.
pub fn Terms.allows(self, book: Rulebook, petition: Petition, line: Line) -> Bool {
  petition.can_use(book, line)
    and (@is_human(petition.turn) or @opponent.reply(book, petition) == line)
}

pub fn Terms.last_human_move(self, game: Game) -> Move? {
  claim (result is none) == (game.moves.size < @first_move())
  claim if result is some(move) {
    game.moves.get(move.number() - 1) == some(move)
      and @is_human(move.before.turn)
      and game.moves.size - move.number() <= if @opponent == :friend { 0 } else { 1 }
  }

  game.moves.last_where(move => @is_human(move.side()))
}
