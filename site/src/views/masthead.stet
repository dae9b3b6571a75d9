// The page's title, and the dialogs that open from beside it.
import icons { Icon }
import ../cases { Case }
import ../office
import ../sounds
import ./cabinet { Cabinet }
import ./guide { Guide }

pub view Masthead() {
  var shows_cabinet = false
  var shows_guide = false

  fn pick(case: Case) {
    office.act(:open(case))
    @shows_cabinet = false
  }

  <header>
    <h1>"Referred " <em>"to Another"</em> " Ministry"</h1>
    <div class="buttons">
      <button on.click={@shows_cabinet = true}>
        <Icon name={icons.archive}/>
        <span>"Case files"</span>
        <small>"{office.career.awards.size} of {Case.all.size} won"</small>
      </button>
      <button on.click={@shows_guide = true}>
        <Icon name={icons.book_open}/><span>"How to play"</span>
      </button>
      <button
        class="icon"
        aria-label={if sounds.is_on { "Mute" } else { "Unmute" }}
        on.click={sounds.toggle()}
      >
        <Icon name={if sounds.is_on { icons.volume_2 } else { icons.volume_x }}/>
      </button>
    </div>
  </header>
  if @shows_guide { <Guide on.close={@shows_guide = false}/> }
  if @shows_cabinet {
    <Cabinet career={office.career} on.pick={pick(value)} on.close={@shows_cabinet = false}/>
  }
}
