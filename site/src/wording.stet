// The words in which the page describes the game.
import ./ministries { Wax }
import ./rulebook { Action, Option }

pub fn action_text(action: Action) -> Text {
  match action {
    :forward(to) => "Forward to {to.title}"
    :refer(to) => "Refer to {to.title}"
    :settle => "Settle"
  }
}

// Joins alternatives, as in "a, b or c".
pub fn either(words: [Text]) -> Text {
  if words.size < 2 { return words.join("") }
  "{words[..words.size - 1].join(", ")} or {words[words.size - 1]}"
}

pub fn top_text(top: Wax?) -> Text {
  if top is some(wax) { wax.name } else { "no seal" }
}

pub fn condition_text(option: Option) -> Text { "under {either(option.under.map(top_text))}" }

expect condition_text(Option { action: :settle, under: [none, :red, :blue] })
  == "under no seal, red or blue"

expect condition_text(Option { action: :settle, under: [:gold] }) == "under gold"
