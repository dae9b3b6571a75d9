// The opponent's whole plan, for a player who is willing to read his mail.
import widgets/dialog
import ../bout { Terms }
import ../outlook { Outlook }
import ./route { Route }

pub view Memo(terms: Terms, outlook: Outlook, on.close) {
  <dialog.Dialog class="paper" aria-label="The {terms.opponent.title}’s memo" on.close={on.close()}>
    <p class="typed">"Confidential · Steamed open"</p>
    <h2 tabindex="-1" autofocus>"His plan, if nobody makes a mistake"</h2>
    if terms.opponent != :secretary {
      <p class="caveat">
        "The {terms.opponent.title} looks only {terms.opponent.sight} moves ahead, and may stray from it."
      </p>
    }
    <Route terms={terms} moves={outlook.moves}/>
    <p class="conclusion">
      match outlook.ending {
        :granted(winner)
          if winner
            == terms.player() => "It ends on your desk, with nothing outstanding. He hopes you won’t notice."
        :granted(_) => "It ends on his desk, with nothing outstanding. He has ordered biscuits."
        :shelved => "It ends on a shelf, and nobody gets the seal. He can live with that."
      }
    </p>
    <footer><button class="primary" on.click={on.close()}>"Reseal it"</button></footer>
  </dialog.Dialog>
}
