// The page's state, and everything that changes it.
import ./career { Career }
import ./outlook { foresee }
import ./rulebook { Line }
import ./search

// The Secretary needs no time to think, but the player needs time to see what happened.
const deliberation = 1400ms

pub var career = Career {}

pub live game = @career.game()
pub live future = foresee(@game)

// The moves that the player may make now.
pub live choices = if @game.awaits(:clerk) { @game.choices() } else { [] }

pub fn choose(line: Line) { @career.play(:clerk, line) }

pub fn start_again() { @career.open(@career.case) }

task answer_as_secretary {
  run while @game.awaits(:secretary)

  await sleep(deliberation)
  line = search.best_line(@game.book, @game.petition) else return
  @career.play(:secretary, line)
}
