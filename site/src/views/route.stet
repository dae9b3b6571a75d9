// A list of moves, in which a bracket of wax joins each referral to the move that settles it.
import ../bout { Terms }
import ../game { Move }
import ../rulebook { option_count }
import ../wording

// The moves after the first `inked` are shown in pencil.
pub view Route(terms: Terms, moves: [Move], inked: Int = option_count) {
  <ol class="route">
    for move in moves key move.number() {
      <Entry terms={terms} move={move} is_penciled={move.number() > inked}/>
    }
  </ol>
}

view Entry(terms: Terms, move: Move, is_penciled: Bool) {
  <li
    class="by-{move.side().name}"
    class.penciled={is_penciled}
    class.opens={move.action is :refer(_)}
    class.closes={move.action == :settle}
  >
    <span class="count">"{move.number()}"</span>
    <span class="brackets">
      for depth, issuer in move.errands() key depth { <span class="wax-{issuer.wax.name}"></span> }
    </span>
    <span class="entry">
      <b>{wording.who(terms, move.side())}</b>
      " {wording.deed_text(terms, move)}"
    </span>
  </li>
}

pub view RoutingSlip(terms: Terms, moves: [Move], inked: Int) {
  <section class="slip paper" aria-label="Routing slip">
    <header>
      <h2 class="typed">"Routing slip"</h2>
      <p>"{option_count - moves.size} of {option_count} options left"</p>
    </header>
    if moves.is_empty() {
      <p class="blank">"The petition has just been handed in at Forms."</p>
    } else {
      <div class="scroller" tabindex="0" role="group" aria-label="Moves so far">
        <Route terms={terms} moves={moves} inked={inked}/>
      </div>
    }
  </section>
}
