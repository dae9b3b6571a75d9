// The Secretary's whole plan, for a player who is willing to read his mail.
import widgets/dialog
import ../outlook { Outlook }
import ./route { Route }

pub view Memo(outlook: Outlook, on.close) {
  <dialog.Dialog class="paper" aria-label="The Secretary’s memo" on.close={on.close()}>
    <p class="typed">"Confidential · Steamed open"</p>
    <h2 tabindex="-1" autofocus>"His plan, if nobody makes a mistake"</h2>
    <Route moves={outlook.moves}/>
    <p class="conclusion">
      match outlook.ending {
        :granted(
          :ink
        ) => "It ends on your desk, with nothing outstanding. He hopes you won’t notice."
        :granted(:keys) => "It ends on his desk, with nothing outstanding. He has ordered biscuits."
        :shelved => "It ends on a shelf, and nobody gets the seal. He can live with that."
      }
    </p>
    <footer><button class="primary" on.click={on.close()}>"Reseal it"</button></footer>
  </dialog.Dialog>
}
