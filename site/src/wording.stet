// The words in which the page describes the game. The choices have to fit a fixed height, so after
// you reword them, measure that again as views/steady.css says.
import ./bout { Terms }
import ./game { Game, Move }
import ./ministries { Side, Wax }
import ./petition { Petition }
import ./rulebook { Action, Option, Rulebook }

pub fn action_text(action: Action) -> Text {
  match action {
    :forward(to) => "Forward to {to.title}"
    :refer(to) => "Refer to {to.title}"
    :settle => "Settle"
  }
}

// Joins alternatives, as in "a, b or c".
pub fn either(words: [Text]) -> Text {
  if words.size < 2 { return words.join("") }
  "{words[..words.size - 1].join(", ")} or {words[words.size - 1]}"
}

pub fn top_text(top: Wax?) -> Text {
  if top is some(wax) { wax.name } else { "no seal" }
}

pub fn condition_text(option: Option) -> Text { "under {either(option.under.map(top_text))}" }

expect condition_text(Option { action: :settle, under: [none, :red, :blue] })
  == "under no seal, red or blue"

expect condition_text(Option { action: :settle, under: [:gold] }) == "under gold"

pub fn move_text(move: Move) -> Text {
  if move.action == :settle {
    "Settle, back to {move.after.at.title}"
  } else {
    action_text(move.action)
  }
}

// What the page calls a side. Friends go by the names of their desks.
pub fn who(terms: Terms, side: Side) -> Str {
  player = terms.player() else return side.desk.title
  if side == player { "You" } else { "He" }
}

// This goes before a noun, as in "Junior’s desk".
pub fn whose(terms: Terms, side: Side) -> Text {
  player = terms.player() else return if side == :ink { "Ink’s" } else { "Keys’" }
  if side == player { "Your" } else { "{terms.opponent.title}’s" }
}

// This follows `who`.
pub fn deed_text(terms: Terms, move: Move) -> Text {
  s = if move.side() == terms.player() { "" } else { "s" }
  match move.action {
    :forward(to) => "forward{s} to {to.title}"
    :refer(to) => "refer{s} to {to.title}"
    :settle => "settle{s}, back to {move.after.at.title}"
  }
}

// What a move does to the seals, and what it leaves for the other side.
pub fn consequence_text(terms: Terms, book: Rulebook, move: Move) -> Text {
  change = match move.action {
    :forward(_) => ""
    :refer(_) => "Adds a {move.before.at.wax.name} seal. "
    :settle => "Leaves {top_text(move.after.top_wax())} on top. "
  }

  change + match move.after.ending(book) {
    some(:granted(side)) if terms.opponent == :friend =>
      "It lands on {whose(terms, side)} desk, and {who(terms, side)} wins."
    some(:granted(side)) if side == terms.player() => "It lands on your desk, and you win."
    some(:granted(_)) => "It lands on his desk, and he wins."
    some(:shelved) => "No option applies there, so it’s shelved."
    none => replies_text(terms, book, move.after)
  }
}

fn replies_text(terms: Terms, book: Rulebook, petition: Petition) -> Text {
  replies = petition.open_lines(book)
    .map(line => uncapitalized(action_text(book.option(petition.at, line).action)))
  verb = if replies.size == 1 { "must" } else { "may" }
  "{who(terms, petition.turn)} {verb} then {either(replies)}."
}

fn uncapitalized(text: Str) -> Text { text[..1].lower_ascii() + text[1..] }

pub fn status_text(terms: Terms, game: Game, is_sketch: Bool = false) -> Text {
  (place, turn) = (game.petition.at.title, game.petition.turn)
  match game.ending() {
    some(:granted(winner)) => win_text(terms, winner, is_sketch)
    some(:shelved) if is_sketch => "That way, it would be shelved."
    some(:shelved) => "Shelved. No option at {place} applies."
    none if terms.opponent == :friend => "{who(terms, turn)} to move, at {place}"
    none if turn == terms.player() => "Your move, at {place}"
    none => "The {whose(terms, turn)} move, at {place}"
  }
}

fn win_text(terms: Terms, winner: Side, is_sketch: Bool) -> Text {
  name = who(terms, winner)
  match terms.player() {
    none if is_sketch => "That way, {name} would win."
    none => "Granted! {name} has won."
    some(_) if is_sketch => "That way, {uncapitalized(name)} would win."
    some(player) if player == winner => "Granted! The seal is yours."
    some(_) => "Refused. The seal is his."
  }
}

pub fn seal_text(terms: Terms, winner: Side) -> Text {
  if terms.opponent == :friend { return "{whose(terms, winner)} seal" }
  if winner == terms.player() { "The Clerk’s seal" } else { "The {whose(terms, winner)} seal" }
}
