import ./bout { Papers }
import ./opponents { Opponent }

fn after_all(start: Desk, steps: [Step]) -> Desk {
  var desk = copy start
  for step in steps { desk = desk.after(step) }
  desk
}

fn new_duel(papers: Papers, opponent: Opponent) -> Desk {
  Desk { career: Career(), duels: Duels() }.after(:start_duel(Terms { papers, opponent }))
}

fn first_open_line(desk: Desk) -> Line { desk.bout().game().choices()[0].line }

test "at Keys, nobody moves for him, and his opening move is never taken back" {
  waiting = new_duel(:file(2), :junior)
  expect waiting.after(each(Step.choose(first_open_line(waiting)), :take_back, :toggle_pencil))
    == waiting
  opened = waiting.after(:answer)
  expect opened.bout().lines.size == 1
  expect opened.after(each(Step.answer, :take_back)) == opened
  expect after_all(opened, [:choose(first_open_line(opened)), :answer, :take_back]) == opened
}

test "friends move for both sides, take back one move at a time, and get no help" {
  moved = new_duel(:case(:goose), :friend).after(:choose(1))
  expect moved.after(each(Step.answer, :ask_for(:hint), :ask_for(:plan))) == moved
  won = moved.after(:choose(0))
  expect won.bout().game().ending() == :granted(:ink) and won.career == Career()
  expect won.after(:take_back).bout().lines == [1]
}

test "a duel on the case in hand leaves it alone, even while it waits for his answer" {
  in_case = Desk { career: Career(), duels: Duels() }.after(:choose(1))
  terms = Terms { papers: :case(:goose), opponent: :secretary }
  won = after_all(in_case, [:start_duel(terms), :ask_for(:hint), :choose(1), :answer, :choose(0)])
  expect won.bout().game().ending() == :granted(:ink) and won.career == in_case.career

  back = won.after(each(Step.switch_to(:case), :open(:goose)))
  expect back.bout() == in_case.bout() and back.duels.in_hand == won.bout()
}

test "switching rubs out a sketch, but picking what's already showing doesn't" {
  sketching = after_all(new_duel(:case(:goose), :deputy), [:toggle_pencil, :choose(1)])
  expect sketching.after(:switch_to(:duel)) == sketching
  expect sketching.after(each(Step.switch_to(:case), :open(:goose))).sketch is none
}
