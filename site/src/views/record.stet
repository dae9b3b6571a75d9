// How many different files the player has won against each official.
import ../duels { Duels }
import ../opponents { officials }

pub view Record(duels: Duels) {
  <section class="record" aria-label="Your record">
    <h3 class="typed">"Files won with no help"</h3>
    <dl>
      for official in officials {
        <div><dt>{official.title}</dt><dd>"{duels.files_won(official)}"</dd></div>
      }
    </dl>
  </section>
}
