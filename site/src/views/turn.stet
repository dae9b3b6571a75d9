// Whose move it is, and what the player can do about it.
import ../bout { Terms }
import ../files { FileNumber }
import ../game { Move }
import ../ministries { Side }
import ../office
import ../opponents { Opponent }
import ../outlook { fatal_slip }
import ../saves
import ../wording
import ./marks { ActionMark }
import ./record { Record }
import ./seal { GreatSeal }
import ./tools { Tools }

pub view Turn() {
  // The tabindex keeps the focus here when the button that was pressed goes away.
  <section
    class="turn paper"
    class.sketching={office.is_sketching}
    aria-label="This turn"
    tabindex="-1"
  >
    <Business/>
    <Tools/>
  </section>
}

// All that changes from move to move. If you reword it, see steady.css, which fixes its height.
view Business() {
  <div class="business" class.over={office.inked.ending() is not none}>
    <h2 aria-live="polite">
      {wording.status_text(office.terms, office.game, is_sketch: office.is_sketching)}
    </h2>
    if office.is_sketching {
      <p class="note">
        if office.terms.opponent == :friend {
          "In pencil, either desk’s moves can be tried, and nothing counts."
        } else {
          "In pencil, you move for both sides, and nothing counts."
        }
      </p>
    }
    if office.shows_inking_note {
      <p class="note" role="status">
        "The inking stopped where you penciled a move that he wouldn’t make."
      </p>
    }
    if office.is_hint_hopeless {
      <p class="note" role="status">"The porter sighs. No win can be forced from here."</p>
    }
    for i, move in office.choices key (move.before.options_left, move.line) {
      <Choice move={move} number={i + 1}/>
    }
    if office.awaits_page { <Deliberation/> }
    if office.inked.ending() is some(:granted(winner)) {
      <GreatSeal winner={winner} label={wording.seal_text(office.terms, winner)}/>
    }
    if office.inked.ending() is not none and office.terms.player() is some(player) {
      <Aftermath player={player}/>
    }
  </div>
}

// A preview waits for the pointer to move, since a new choice often appears right under it.
view Choice(move: Move, number: Int) {
  <button
    class="choice plain"
    class.hinted={office.hint == move.line}
    on.click={office.act(:choose(move.line))}
    on.pointermove={office.consider(move.line)}
    on.pointerleave={office.consider(none)}
    on.focus={office.consider(move.line)}
    on.blur={office.consider(none)}
  >
    <ActionMark ministry={move.before.at} action={move.action}/>
    <strong>{wording.move_text(move)}</strong>
    <kbd class="wide-only" aria-hidden="true">"{number}"</kbd>
    <small>{wording.consequence_text(office.terms, office.game.book, move)}</small>
    if office.hint == move.line { <em>"The porter nods at this one."</em> }
  </button>
}

// The options that the opponent is choosing among.
view Deliberation() {
  for move in office.inked.choices() key move.line {
    <p class="pondered">
      <ActionMark ministry={move.before.at} action={move.action}/>{wording.move_text(move)}
    </p>
  }
}

view Aftermath(player: Side) {
  live slip = fatal_slip(office.inked, player)

  if @slip is some(slip) {
    <p>
      "The win slipped away at move {slip.number()}, when you chose “{wording.move_text(slip)}” at {slip.before.at.title}."
    </p>
    <button class="primary" on.click={office.act(:rewind_to(slip.number()))}>
      "Go back to move {slip.number()}"
    </button>
  } else {
    <Congratulations/>
  }
}

view Congratulations() {
  <p>
    if office.bout.had_help {
      "You won, with a little help."
    } else if office.tray == :case {
      "You won with no help, which earns a distinction."
    } else {
      "You won with no help."
    }
  </p>
  if office.tray == :case { <NextCase/> }
  if office.terms.papers is :file(number) {
    <Record duels={saves.duels}/>
    if not office.bout.had_help {
      <NextFile opponent={office.terms.opponent} after={number}/>
    }
  }
}

view NextFile(opponent: Opponent, after: FileNumber) {
  if saves.duels.next_file(opponent, after) is some(next) {
    <button
      class="primary"
      on.click={office.act(:start_duel(Terms { papers: :file(next), opponent }))}
    >
      "Next duel: File {next}"
    </button>
  } else {
    <p>"Every file is on his record. He has asked for a transfer."</p>
  }
}

view NextCase() {
  if saves.career.next_case() is some(next) {
    <button class="primary" on.click={office.act(:open(next))}>"Next case: {next.title}"</button>
  } else {
    <p>"Every case is closed. The ministries have nothing left to refer."</p>
  }
}
