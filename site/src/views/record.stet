// How many different files the player has won against each official.
import ../duels { Duels }
import ../opponents { officials }

pub view Record(duels: Duels) {
  <section class="record" aria-label="Your record">
    <h3 class="typed">"Your record"</h3>
    <small>"Files won with no help"</small>
    <dl>
      for official in officials {
        <div><dt>{official.title}</dt><dd>"{duels.files_won(official)}"</dd></div>
      }
    </dl>
  </section>
}
