// What each opponent says. A remark has to fit a fixed height, so after you change one, measure
// that again as views/steady.css says.
import ./bout { Terms }
import ./cases { Case }
import ./game { Game, Move }
import ./opponents { Opponent }
import ./outlook { Prospect }

pub fn remark(terms: Terms, game: Game, prospect: Prospect) -> Text {
  player = terms.player() else return banter(game)
  official = terms.opponent
  last = game.moves.last() else return greeting(terms)
  if game.ending() is not none { return farewell(official, prospect) }
  if terms.awaits_page(game) { return pondering(official) }
  if foresight(official, prospect) is some(words) { return words }
  if last.after.at.resident() is some(side) {
    return on_desk(if side == player { "your" } else { "my" })
  }

  excuse(official, last)
}

fn greeting(terms: Terms) -> Str {
  opens = terms.player() == :keys
  match (terms.opponent, terms.papers) {
    (:junior, _) if opens =>
      "It’s my first week, and they’ve given me Ink! You’re at Keys. I think I start?"
    (:junior, _) => "It’s my first week. They said that I only need to think one step ahead of you."
    (:deputy, _) if opens => "You are at Keys today. I shall open, as I am acting senior."
    (:deputy, _) => "I have read the first six pages, which is usually plenty. Do begin."
    (_, :case(case)) => advice(case)
    _ if opens => "I have taken the desk at Ink, and I shall open. You may have Keys."
    _ => boast_of_reading
  }
}

const boast_of_reading =
  "I have read this file to the very end, every way that it can end. After you."

// The first cases teach the game, so he lets a little advice slip.
table advice(case: Case) -> Str {
  :goose     => "You must be the new Clerk. Get this to your desk at Ink, with no seals on it, and you win. I shan’t help."
  :window    => "Get anywhere near your desk, and I shall simply refer it to another ministry."
  :pencil    => "A referral can be referred, you know. And the last one made is the first one answered."
  :puddle    => "Options wear out. I hope you don’t mean to go round in circles until mine are gone."
  :gander    => "Another goose. I said at the time that it would set a precedent."
  :abolition => "Abolish referrals? A bold idea. I shall have to ask absolutely everyone."
  else       => boast_of_reading
}

table pondering(official: Opponent) -> Str {
  :junior => "Just a second. It’s in my notes somewhere…"
  :deputy => "Bear with me. I am drafting a short memorandum…"
  else    => "One moment. I am consulting the precedents…"
}

table farewell(official: Opponent, outcome: Prospect) -> Str {
  :junior | :loss   => "Oh, well done! Was I supposed to stop that?"
  :junior | :win(_) => "I won? I won! Sorry. I mean, refused."
  :junior | _       => "Nobody told me what to do when it goes on the shelf."
  :deputy | :loss   => "Granted, then. There’s no need to mention this to the Secretary."
  :deputy | :win(_) => "Refused. I do hope that somebody upstairs was watching."
  :deputy | _       => "Shelved. I shall put that down as a saving."
  _       | :loss   => "Something has been done. In all my years of service, I never thought to see it."
  _       | :win(_) => "Refused, with regret. You are welcome to apply again."
  _       | _       => "No decision, and nobody to blame. The system works."
}

// The Secretary never admits that he's losing.
fn foresight(official: Opponent, prospect: Prospect) -> Text? {
  match (official, prospect) {
    (:junior, :win(moves)) => "Gosh. I think it’ll be on my desk within {span(moves)}!"
    (:deputy, :win(moves)) => "By my reckoning, it reaches my desk within {span(moves)}. Do check."
    (_, :win(moves)) =>
      "How kind. It will be on my desk within {span(moves)}, with nothing outstanding."
    (:junior, :loss) => "Oh no. Please don’t look too closely at the next bit."
    (:deputy, :loss) => "I should like it minuted that I inherited this file."
    (_, :shelf) => "Oh dear. You shan’t have the seal now. I foresee a very high shelf."
    else => none
  }
}

fn span(moves: Int) -> Text { moves.with_noun("move", "moves") }

fn on_desk(whose: Str) -> Text {
  "On {whose} desk, yes. But it doesn’t count while a referral remains."
}

// This is for his own last move.
fn excuse(official: Opponent, move: Move) -> Text {
  place = move.after.at.title
  match (official, move.action) {
    (:junior, :forward(_)) => "I’ve sent it to {place}. That’s allowed, isn’t it?"
    (:junior, :refer(_)) => "I’ve asked {place}. They let me use the wax!"
    (:junior, :settle) => "Back to {place}. It was the last thing on the list."
    (:deputy, :forward(_)) => "I have passed it to {place}, with a covering note."
    (:deputy, :refer(_)) => "The Secretary would ask {place}, so I shall too."
    (:deputy, :settle) => "Returned to {place}, ahead of schedule."
    (_, :forward(_)) => "This is really more of a matter for {place}."
    (_, :refer(_)) if move.after.seals.size > 2 =>
      "Before anyone answers anyone, we ought to ask {place}."
    (_, :refer(_)) => "I couldn’t possibly act without hearing from {place}."
    (_, :settle) => "Very well. {place} may have its answer."
  }
}

// Between friends, nothing is said that would help either desk.
fn banter(game: Game) -> Text {
  match game.ending() {
    some(:granted(winner)) => "Well played, {winner.desk.title}. Shall we swap chairs?"
    some(:shelved) => "Nobody wins. At least we’re still friends."
    none if game.moves.is_empty() => "Ink moves first. May the better desk win."
    none if game.petition.at.resident() is not none => on_desk("a")
    none => "Over to {game.petition.turn.desk.title}. No hard feelings."
  }
}
