// Whose move it is, and what the player can do about it.
import icons { Icon }
import ../game { Move }
import ../office
import ../outlook { first_slip }
import ../wording
import ./marks { ActionMark }
import ./memo { Memo }

pub view Turn() {
  // The tabindex keeps the focus here when the button that was pressed goes away.
  <section class="turn paper" aria-label="This turn" tabindex="-1">
    <h2 aria-live="polite">{wording.status_text(office.game)}</h2>
    for move in office.choices key (move.before.options_left, move.line) { <Choice move={move}/> }
    if office.game.ending() is not none { <Aftermath/> }
    <Tools/>
  </section>
}

view Choice(move: Move) {
  <button
    class="choice plain"
    class.hinted={office.hint == move.line}
    on.click={office.choose(move.line)}
    on.pointerenter={office.consider(move.line)}
    on.pointerleave={office.consider(none)}
    on.focus={office.consider(move.line)}
    on.blur={office.consider(none)}
  >
    <ActionMark ministry={move.before.at} action={move.action}/>
    <strong>{wording.move_text(move)}</strong>
    <small>{wording.consequence_text(office.game.book, move)}</small>
    if office.hint == move.line { <em>"The porter nods at this one."</em> }
  </button>
}

view Aftermath() {
  live slip = first_slip(office.game)

  if @slip is some(slip) {
    <p>
      "The win slipped away at move {slip.number()}, when you chose “{wording.move_text(slip)}” at {slip.before.at.title}."
    </p>
    <button class="primary" on.click={office.rewind_to(slip.number())}>
      "Go back to move {slip.number()}"
    </button>
  } else {
    <Congratulations/>
  }
}

view Congratulations() {
  <p>
    if office.career.had_help {
      "You won, with a little help."
    } else {
      "You won with no help, which earns a distinction."
    }
  </p>
  if office.career.next_case() is some(next) {
    <button class="primary" on.click={office.open(next)}>"Next case: {next.title}"</button>
  } else {
    <p>"Every case is closed. The ministries have nothing left to refer."</p>
  }
}

view Tools() {
  var is_reading_memo = false
  live is_unplayed = office.game.moves.is_empty()
  live is_waiting = office.choices.is_empty()

  fn read_memo() {
    office.accept_help()
    @is_reading_memo = true
  }

  <footer>
    <Tool icon={icons.undo} disabled={@is_unplayed} on.click={office.take_back()}>"Take back"</Tool>
    <Tool icon={icons.rotate_ccw} disabled={@is_unplayed} on.click={office.start_again()}>
      "Start again"
    </Tool>
    <Tool icon={icons.concierge_bell} disabled={@is_waiting} on.click={office.ask_for_hint()}>
      "Get a hint"
    </Tool>
    <Tool icon={icons.mail_open} disabled={@is_waiting} on.click={read_memo()}>
      "Read his plan"
    </Tool>
  </footer>
  if @is_reading_memo {
    <Memo outlook={office.future} on.close={@is_reading_memo = false}/>
  }
}

view Tool(icon: icons.Drawing, children: view(), ...button) {
  <button class="ghost small" ...><Icon name={icon}/>children()</button>
}
