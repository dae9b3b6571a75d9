// The page's title, the tabs for its two games, and the dialogs that open from beside it.
import icons { Icon }
import widgets/tabs
import ../bout { Bout, Terms }
import ../cases { Case }
import ../desk { Tray }
import ../office
import ../saves
import ../sounds
import ./cabinet { Cabinet }
import ./challenge { Challenge }
import ./guide { Guide }

pub view Masthead() {
  var shows_cabinet = false
  var shows_challenge = false
  var shows_guide = false

  fn pick(case: Case) {
    office.act(:open(case))
    @shows_cabinet = false
  }

  fn start(terms: Terms) {
    office.act(:start_duel(terms))
    @shows_challenge = false
  }

  <header>
    <h1>"Referred " <em>"to Another"</em> " Ministry"</h1>
    if saves.duels.in_hand is some(duel) { <Trays duel={duel}/> }
    <div class="buttons">
      <button on.click={@shows_cabinet = true}>
        <Icon name={icons.archive}/>
        <span>"Case files"</span>
        <small>"{saves.career.awards.size} of {Case.all.size} won"</small>
      </button>
      <button on.click={@shows_challenge = true}>
        <Icon name={icons.swords}/><span>"New duel"</span>
      </button>
      <button on.click={@shows_guide = true}>
        <Icon name={icons.book_open}/><span>"How to play"</span>
      </button>
      <button
        class="icon"
        aria-label={if sounds.is_on { "Mute" } else { "Unmute" }}
        on.click={sounds.toggle()}
      >
        <Icon name={if sounds.is_on { icons.volume_2 } else { icons.volume_x }}/>
      </button>
    </div>
  </header>
  if @shows_guide { <Guide on.close={@shows_guide = false}/> }
  if @shows_challenge {
    <Challenge duels={saves.duels} on.start={start(value)} on.close={@shows_challenge = false}/>
  }
  if @shows_cabinet {
    <Cabinet career={saves.career} on.pick={pick(value)} on.close={@shows_cabinet = false}/>
  }
}

// Switches between the case in hand and the duel.
view Trays(duel: Bout) {
  <tabs.Tabs
    id="trays"
    class="trays"
    aria-label="Games in hand"
    items={Tray.all}
    selected={office.tray}
    on.select={office.act(:switch_to(value))}
  >
    view label(tray) {
      if tray == :case {
        <i>"Case: "</i>{saves.career.case().title}
      } else {
        <i>"Duel: "</i>{duel.terms.papers.title()}
      }
    }
  </tabs.Tabs>
}
