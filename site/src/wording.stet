// The words in which the page describes the game.
import ./game { Game, Move }
import ./ministries { Wax }
import ./petition { Petition }
import ./rulebook { Action, Option, Rulebook }

pub fn action_text(action: Action) -> Text {
  match action {
    :forward(to) => "Forward to {to.title}"
    :refer(to) => "Refer to {to.title}"
    :settle => "Settle"
  }
}

// Joins alternatives, as in "a, b or c".
pub fn either(words: [Text]) -> Text {
  if words.size < 2 { return words.join("") }
  "{words[..words.size - 1].join(", ")} or {words[words.size - 1]}"
}

pub fn top_text(top: Wax?) -> Text {
  if top is some(wax) { wax.name } else { "no seal" }
}

pub fn condition_text(option: Option) -> Text { "under {either(option.under.map(top_text))}" }

expect condition_text(Option { action: :settle, under: [none, :red, :blue] })
  == "under no seal, red or blue"

expect condition_text(Option { action: :settle, under: [:gold] }) == "under gold"

pub fn move_text(move: Move) -> Text {
  if move.action == :settle {
    "Settle, back to {move.after.at.title}"
  } else {
    action_text(move.action)
  }
}

// This follows "You" or "He".
pub fn deed_text(move: Move) -> Text {
  s = if move.side() == :ink { "" } else { "s" }
  match move.action {
    :forward(to) => "forward{s} to {to.title}"
    :refer(to) => "refer{s} to {to.title}"
    :settle => "settle{s}, back to {move.after.at.title}"
  }
}

// What a move does to the seals, and what it leaves for the next official.
pub fn consequence_text(book: Rulebook, move: Move) -> Text {
  change = match move.action {
    :forward(_) => ""
    :refer(_) => "Adds a {move.before.at.wax.name} seal. "
    :settle => "Leaves {top_text(move.after.top_wax())} on top. "
  }

  change + match move.after.ending(book) {
    some(:granted(:ink)) => "It lands on your desk, and you win."
    some(:granted(:keys)) => "It lands on his desk, and he wins."
    some(:shelved) => "No option applies there, so it’s shelved."
    none => replies_text(book, move.after)
  }
}

fn replies_text(book: Rulebook, petition: Petition) -> Text {
  replies = petition.open_lines(book)
    .map(line => uncapitalized(action_text(book.option(petition.at, line).action)))
  who = if petition.turn == :ink { "You" } else { "He" }
  "{who} {if replies.size == 1 { "must" } else { "may" }} then {either(replies)}."
}

fn uncapitalized(text: Str) -> Text { text[..1].lower_ascii() + text[1..] }

pub fn status_text(game: Game, is_sketch: Bool = false) -> Text {
  place = game.petition.at.title
  match game.ending() {
    some(:granted(:ink)) if is_sketch => "That way, you would win."
    some(:granted(:keys)) if is_sketch => "That way, he would win."
    some(:shelved) if is_sketch => "That way, it would be shelved."
    some(:granted(:ink)) => "Granted! The seal is yours."
    some(:granted(:keys)) => "Refused. The seal is his."
    some(:shelved) => "Shelved. No option at {place} applies."
    none if game.petition.turn == :ink => "Your move, at {place}"
    none => "The Secretary’s move, at {place}"
  }
}
