// Whose move it is, and what the player can do about it.
import icons { Icon }
import ../game { Move }
import ../office
import ../wording
import ./marks { ActionMark }

pub view Turn() {
  // The tabindex keeps the focus here when the button that was pressed goes away.
  <section class="turn paper" aria-label="This turn" tabindex="-1">
    <h2 aria-live="polite">{wording.status_text(office.game)}</h2>
    for move in office.choices key (move.before.options_left, move.line) { <Choice move={move}/> }
    <footer>
      <button
        class="ghost small"
        disabled={office.game.moves.is_empty()}
        on.click={office.start_again()}
      >
        <Icon name={icons.rotate_ccw}/>"Start again"
      </button>
    </footer>
  </section>
}

view Choice(move: Move) {
  <button class="choice plain" on.click={office.choose(move.line)}>
    <ActionMark ministry={move.before.at} action={move.action}/>
    <strong>{wording.move_text(move)}</strong>
    <small>{wording.consequence_text(office.game.book, move)}</small>
  </button>
}
