// The form on which the player picks the papers and the opponent for a new duel.
import widgets/dialog
import ../bout { Papers, Terms }
import ../cases { Case }
import ../duels { Duels }
import ../files { file_count }
import ../opponents { Opponent }
import ./opponent { Portrait }
import ./record { Record }

fn reputation(opponent: Opponent) -> Text {
  match opponent {
    :junior | :deputy => "Looks {opponent.sight} moves ahead"
    :secretary => "Never errs"
    :friend => "Shares this screen"
  }
}

// The form starts with the last duel's opponent and file, if there was one.
pub view Challenge(duels: Duels, on.start: Terms, on.close) {
  var opponent = duels.in_hand?.terms.opponent else :junior
  var case: Case? = none
  var number = if duels.in_hand?.terms.papers is some(:file(last_number)) {
    "{last_number}"
  } else {
    "1"
  }

  var is_refused = false

  fn submit() {
    papers: Papers? = if @case is some(case) {
      :case(case)
    } else {
      files.parse_number(@number).map(n => :file(n))
    }

    @is_refused = papers is none
    if papers is some(chosen) { on.start(Terms { papers: chosen, opponent: @opponent }) }
  }

  <dialog.Dialog class="paper challenge" aria-label="New duel" on.close={on.close()}>
    <h2 tabindex="-1" autofocus>"New duel"</h2>
    <form on.submit={submit()}>
      <fieldset>
        <legend class="typed">"Opponent"</legend>
        for choice in Opponent.all {
          <label class="candidate">
            <input
              type="radio"
              name="opponent"
              aria-label={choice.full_name()}
              checked={@opponent == choice}
              on.change={@opponent = choice}
            />
            <span aria-hidden="true"><Portrait opponent={choice} prospect={:unclear}/></span>
            <strong>{choice.full_name()}</strong>
            <small>{reputation(choice)}</small>
          </label>
        }
      </fieldset>
      <Record duels={duels}/>
      <div class="papers">
        <label>
          <span class="typed">"Papers"</span>
          <select value={edit @case}>
            <option value="">"A fresh file"</option>
            for choice in Case.all { <option value={choice.name}>{choice.title}</option> }
          </select>
        </label>
        if @case is none {
          <label>
            <span class="typed">"File number"</span>
            <input
              inputmode="numeric"
              autocomplete="off"
              aria-invalid={@is_refused}
              value={edit @number}
              on.input={@is_refused = false}
            />
          </label>
        }
      </div>
      if @case is none and @is_refused {
        <p class="refusal" role="alert">
          "There’s no such file. Ask for a whole number from 1 to {file_count}."
        </p>
      } else if @case is none {
        <p>
          "Files run from 1 to {file_count}. In an even one, an official opens, and your desk is at Keys."
        </p>
      }
      <footer>
        <button type="button" on.click={on.close()}>"Cancel"</button>
        <button class="primary">"Start the duel"</button>
      </footer>
    </form>
  </dialog.Dialog>
}
