// The rules, in full and in brief.
import widgets/dialog
import widgets/shortcuts
import ../files { file_count }
import ../keys
import ../opponents { Opponent }
import ../rulebook { Action }
import ./marks { ActionMark, Dot }

pub view Guide(on.close) {
  <dialog.Dialog class="paper guide" aria-label="How to play" on.close={on.close()}>
    <h2 tabindex="-1" autofocus>"How to play"</h2>
    <Goal opponent={:secretary}/>
    <p>
      "On each turn, one of you uses an option that’s printed at the ministry where the petition is."
    </p>
    <ul>
      <Kind action={:forward(:forms)} name="Forward">
        "sends it on, and leaves the seals alone."
      </Kind>
      <Kind action={:refer(:forms)} name="Refer">
        "sends it on with a new top seal, in the color of the sender’s roof."
      </Kind>
      <Kind action={:settle} name="Settle">
        "takes off the top seal, and returns the petition to the ministry that added it. The tags on the roofs show who is next."
      </Kind>
    </ul>
    <DotsKey/>
    <p>
      <b>"Each option works once. "</b>
      "If there’s none to use, the petition is shelved, and nobody wins. A desk’s owner wins whoever delivers it, so you can force each other’s hand."
    </p>
    <p>
      <b>"In a case, he never makes a mistake, "</b>
      "but you move first, and every case can be won. Thinking ahead in pencil is free."
    </p>
    <p>
      <b>"Ink it in "</b>
      "plays the moves that you’ve penciled in the real game, all at once, and doesn’t count as help. An official still chooses his own moves, so it stops where you penciled one that he wouldn’t make."
    </p>
    <AboutDuels/>
    <shortcuts.Sheet commands={keys.commands} class="keys wide-only"/>
    <footer><button class="primary" on.click={on.close()}>"Understood"</button></footer>
  </dialog.Dialog>
}

view AboutDuels() {
  <h3 class="typed">"Duels"</h3>
  <p>
    <b>"New duel "</b>
    "lets you pick the papers: any case, or a fresh file from 1 to {file_count}. You can force a win in every one. In an even file your desk is at Keys, and he opens."
  </p>
  <p>
    <b>"You pick the opponent too. "</b>
    "The Junior looks {Opponent.junior.sight} moves ahead and the Deputy {Opponent.deputy.sight}, counting both sides’, so they may hand a win back. The Secretary sees to the end. A friend shares the screen, with Ink moving first, and no hint or plan."
  </p>
  <p>
    <b>"Your record "</b>
    "counts the files that you’ve won against each official with no hint, no taking back and no look at his plan. One duel is kept beside your case, and never affects it. The tabs at the top switch between them, and a new duel replaces the old."
  </p>
}

// This is all that a newcomer needs for a first move.
pub view Briefing(opponent: Opponent) {
  <aside class="briefing" aria-label="The rules in brief">
    <Goal opponent={opponent}/><DotsKey/>
  </aside>
}

view Goal(opponent: Opponent) {
  if opponent == :friend {
    <p>
      "Ink and Keys take turns moving one petition. "
      <b>"A desk wins when it lands there with no seals on it."</b>
    </p>
  } else {
    <p>
      "You and the {opponent.title} take turns moving one petition. "
      <b>"Land it on your desk with no seals on it, "</b>
      "and you win."
    </p>
  }
}

view DotsKey() {
  <p>
    "An option needs a dot that matches the top seal: "
    <span class="dots" role="img" aria-label="red, gold or blue">
      <Dot top={:red}/><Dot top={:gold}/><Dot top={:blue}/>
    </span>
    ", or "
    <span class="dots" role="img" aria-label="white"><Dot top={none}/></span>
    " for no seal. That’s the shaded column."
  </p>
}

view Kind(action: Action, name: Str, children: view()) {
  <li><ActionMark ministry={:rain} action={action}/><span><b>"{name} "</b>children()</span></li>
}
