import ./bout { Papers }
import ./fixtures { new_desk }
import ./game { Game }
import ./games { to_ink, to_tea }
import ./opponents { Opponent }
import ./search

fn after_all(start: Desk, steps: [Step]) -> Desk {
  var desk = copy start
  for step in steps { desk = desk.after(step) }
  desk
}

fn new_duel(papers: Papers, opponent: Opponent) -> Desk {
  new_desk().after(:start_duel(Terms { papers, opponent }))
}

fn first_open_line(desk: Desk) -> Line { desk.bout().game().choices()[0].line }

test "at Keys, nobody moves for him, and his opening move is never taken back" {
  waiting = new_duel(:file(2), :junior)
  expect waiting.after(each(Step.choose(first_open_line(waiting)), :take_back, :toggle_pencil))
    == waiting
  opened = waiting.after(:answer)
  expect opened.bout().lines.size == 1
  expect opened.after(each(Step.answer, :take_back)) == opened
  expect after_all(opened, [:choose(first_open_line(opened)), :answer, :take_back]) == opened
}

test "friends move for both sides, take back one move at a time, and get no help" {
  moved = new_duel(:case(:goose), :friend).after(:choose(to_tea))
  expect moved.after(each(Step.answer, :ask_for(:hint), :ask_for(:plan))) == moved
  won = moved.after(:choose(to_ink))
  expect won.bout().game().ending() == :granted(:ink) and won.career == Career()
  expect won.after(:take_back).bout().lines == [to_tea]
}

test "a duel on the case in hand leaves it alone, even while it waits for his answer" {
  in_case = new_desk().after(:choose(to_tea))
  terms = Terms { papers: :case(:goose), opponent: :secretary }
  won = after_all(in_case, [
    :start_duel(terms),
    :ask_for(:hint),
    :choose(to_tea),
    :answer,
    :choose(to_ink),
  ])
  expect won.bout().game().ending() == :granted(:ink) and won.career == in_case.career

  back = won.after(each(Step.switch_to(:case), :open(:goose)))
  expect back.bout() == in_case.bout() and back.duels.in_hand == won.bout()
}

test "switching rubs out a sketch, but picking what's already showing doesn't" {
  sketching = after_all(new_duel(:case(:goose), :deputy), [:toggle_pencil, :choose(to_tea)])
  expect sketching.after(:switch_to(:duel)) == sketching
  expect sketching.after(each(Step.switch_to(:case), :open(:goose))).sketch is none
}

fn penciled(start: Desk, lines: [Line]) -> Desk {
  after_all(start.after(:toggle_pencil), lines.map(line => Step.choose(line)))
}

test "there's nothing to ink with the pencil down, or in an empty sketch" {
  hinted = new_desk().after(:ask_for(:hint))
  desk = each(hinted, penciled(hinted, []))
  expect desk.after(:ink_in) == desk
}

test "a blunder that's penciled for an official isn't inked, and wins nothing" {
  start = each(new_desk(), new_duel(:case(:goose), :junior))

  // At Tea, he would be forwarding it to the player's desk.
  expect penciled(start, [to_tea, to_ink]).after(:ink_in) == start.after(:choose(to_tea))
}

test "an option that can't be used ends the inking, as it ends the sketch that's shown" {
  start = new_duel(:case(:goose), :friend)

  // The last option at Forms doesn't apply to a petition with no seals.
  expect penciled(start, [3, to_tea]).after(:ink_in) == start
}

// The model of inking: each of a person's moves is entered by hand, and an official is left to
// answer, for as long as he answers as the sketch has it.
fn entered_by_hand(start: Desk, sketch: [Line]) -> Desk {
  var desk = copy start
  for line in sketch {
    is_his = desk.bout().terms.awaits_page(desk.bout().game())
    next = desk.after(if is_his { :answer } else { :choose(line) })
    if next.bout().lines != desk.bout().lines + [line] { break }
    desk = next
  }

  desk
}

// Most of these moves are perfect, so that a sketch often gets a long way. `strays` has the numbers
// of those that take the first open option instead.
fn sketch_from(start: Game, length: Int, strays: [Int]) -> List<Line> {
  var game = copy start
  for number in 1..=length {
    best = search.best_line(game.book, game.petition) else break
    _ = game.play(if strays.has(number) { game.choices()[0].line } else { best })
  }

  game.lines()[start.moves.size..]
}

type MoveCount = Int where 1 <= it <= 12

test "inking does just what entering the moves by hand would" (
  terms: Terms,
  is_duel: Bool,
  had_hint: Bool,
  length: MoveCount,
  strays: List<MoveCount>,
) {
  set_time_limit(120s)
  pick: Step = if terms.papers is :case(case) and not is_duel {
    :open(case)
  } else {
    :start_duel(terms)
  }

  var start = after_all(new_desk(), [pick, :answer])
  if had_hint { start = start.after(:ask_for(:hint)) }
  sketch = sketch_from(start.bout().game(), length, strays)
  expect penciled(start, sketch).after(:ink_in) == entered_by_hand(start, sketch)
}

test "every case's whole winning line is inked, but no other move of his, however good" {
  set_time_limit(120s)
  case = each(Case.all)
  start = new_desk().after(:open(case))
  sketch = sketch_from(start.bout().game(), case.moves, [])
  won = penciled(start, sketch).after(:ink_in)
  expect won.career.in_hand.lines == sketch and won.career.awards.get(case) == :distinction

  for his in 1..sketch.size by 2 {
    for other in start.bout().game().continued(sketch[..his]).choices() {
      if other.line == sketch[his] { continue }
      inked = penciled(start, sketch[..his] + [other.line]).after(:ink_in)
      expect inked.career.in_hand.lines == sketch[..his] and inked.career.awards.is_empty()
    }
  }
}
