// A bout is one game between particular people, whether it's a duel or the case in hand.
import json { Json }
import ./cases { Case }
import ./files { FileNumber }
import ./game { Game, Move, replay_restores }
import ./ministries { Side }
import ./opponents { Opponent }
import ./petition { Petition }
import ./rulebook { Line, Rulebook, option_count }
import ./search

pub type Papers = case(Case) | file(FileNumber)
pub Papers is Json

pub fn Papers.rulebook(self) -> Rulebook {
  match self {
    :case(case) => case.rulebook()
    :file(number) => files.rulebook(number)
  }
}

pub fn Papers.title(self) -> Text {
  match self {
    :case(case) => case.title
    :file(number) => "File {number}"
  }
}

pub fn Papers.plea(self) -> Text {
  match self {
    :case(case) => cases.plea(case)
    :file(number) => files.plea(number)
  }
}

// The side that can force a win.
pub fn Papers.favorite(self) -> Side {
  if self is :file(number) { files.favorite(number) } else { :ink }
}

// How long that takes, counting both sides' moves, when neither makes a mistake.
pub fn Papers.moves(self) -> Int {
  if self is :case(case) { return case.moves }
  win = search.forced_win(@rulebook(), Petition(), option_count) else panic("every file can be won")
  win.moves
}

pub data Terms { papers: Papers, opponent: Opponent }
pub Terms is Json

// The side that the page calls "you", or none if two friends are sharing the screen.
pub fn Terms.player(self) -> Side? {
  claim (result is none) == (@opponent == :friend)
  claim (result == some(Side.keys))
    == (@opponent != :friend and @papers is :file(number) and number % 2 == 0)

  if @opponent == :friend { none } else { @papers.favorite() }
}

// Whether a person moves for this side, and not the page.
pub fn Terms.is_human(self, side: Side) -> Bool { @player() != side.rival() }

// The number of the first move that a person makes.
pub fn Terms.first_move(self) -> Int {
  if @is_human(:ink) { 1 } else { 2 }
}

pub fn Terms.awaits_human(self, game: Game) -> Bool {
  game.ending() is none and @is_human(game.petition.turn)
}

pub fn Terms.awaits_page(self, game: Game) -> Bool {
  game.ending() is none and not @is_human(game.petition.turn)
}

// Whether this could really be the next move. A person may use any open option, but an official
// only makes the move that he chooses.
pub fn Terms.allows(self, book: Rulebook, petition: Petition, line: Line) -> Bool {
  petition.can_use(book, line)
    and (@is_human(petition.turn) or @opponent.reply(book, petition) == line)
}

pub fn Terms.last_human_move(self, game: Game) -> Move? {
  claim (result is none) == (game.moves.size < @first_move())
  claim if result is some(move) {
    game.moves.get(move.number() - 1) == some(move)
      and @is_human(move.before.turn)
      and game.moves.size - move.number() <= if @opponent == :friend { 0 } else { 1 }
  }

  game.moves.last_where(move => @is_human(move.side()))
}

// Only the moves are kept. The petition is worked out from them, so it always obeys the rules.
pub data Bout { terms: Terms, lines: List<Line> = [], had_help: Bool = false }
pub Bout is Json

pub fn Bout.game(self) -> Game { Game(@terms.papers.rulebook()).continued(@lines) }

// The bout with one more move. It's as it was unless it's this side's turn and the option can be
// used.
pub fn Bout.after_move(self, side: Side, line: Line) -> Bout {
  spec was = @game()
  spec now = result.game()
  claim result.terms == @terms and result.had_help == @had_help
  claim if was.petition.turn == side and was.petition.can_use(was.book, line) {
    result.lines == was.lines() + [line]
      and now.extends(was)
      and now.moves.size == was.moves.size + 1
      and now.moves[was.moves.size].line == line
      and now.moves[was.moves.size].before == was.petition
      and now.petition == was.petition.after(was.book, line)
  } else {
    identical(result, self)
  }

  var game = @game()
  if not game.awaits(side) or not game.play(line) { return self }
  lines = game.lines()
  proof replay_restores(game, lines)
  Bout { ..self, lines }
}

// The bout as it was just before the move with this number, counting from 1.
pub fn Bout.rewound_to(self, number: Int) -> Bout {
  spec was = @game()
  claim if 1 <= number <= was.moves.size {
    result.terms == @terms
      and result.lines.size == number - 1
      and result.game().moves == was.moves[..number - 1]
      and result.game().petition == was.moves[number - 1].before
      and result.had_help == (number > @terms.first_move())
  } else {
    identical(result, self)
  }

  if not (1 <= number <= @game().moves.size) { return self }
  lines = @lines[..number - 1]
  proof replay_restores(was, lines)

  // Going back to the player's first move is the same as starting again.
  Bout { ..self, lines, had_help: number > @terms.first_move() }
}

pub fn Bout.with_help(self) -> Bout {
  claim result.terms == @terms and result.lines == @lines and result.had_help

  Bout { ..self, had_help: true }
}

// Whether the player has beaten an official here, and hadn't in the earlier bout.
pub fn Bout.has_won_since(self, earlier: Bout) -> Bool {
  claim result == (is_won(self) and not is_won(earlier))

  @is_granted() and not earlier.is_granted()
}

fn Bout.is_granted(self) -> Bool {
  @terms.player() is some(player) and @game().ending() == :granted(player)
}

// The petition is on the player's desk, with no referral outstanding.
pub spec fn is_won(bout: Bout) -> Bool {
  player = bout.terms.player() else return false
  bout.game().petition.at == player.desk and bout.game().petition.seals.is_empty()
}

// What the career and the duels ask of a bout that's to take the place of the one in hand. It's the
// same game, it hides no help, and it doesn't both win and change whether there was any.
pub spec fn carries_on(was: Bout, now: Bout) -> Bool {
  now.terms == was.terms
    and remembers_help(was, now)
    and (is_won(was) or not is_won(now) or now.had_help == was.had_help)
}

// Taking a move back counts as help, and help is only forgiven when every move of the player's is
// given up too.
pub spec fn remembers_help(was: Bout?, now: Bout) -> Bool {
  is_clean = was is some(before)
    and before.terms == now.terms
    and not before.had_help
    and now.game().extends(before.game())
  is_clean or now.had_help or now.lines.size < now.terms.first_move()
}
