// The filing cabinet, from which the player picks a case.
import icons { Icon }
import widgets/dialog
import ../career { Career }
import ../cases { Case, Drawer, plea }

pub view Cabinet(career: Career, on.pick: Case, on.close) {
  <dialog.Dialog class="paper cabinet" aria-label="Case files" on.close={on.close()}>
    // The focus would otherwise start on the first folder, which Space or Enter would open.
    <h2 tabindex="-1" autofocus>"Case files"</h2>
    <p>
      "Every case can be won. For a distinction, win it in one run from the start, with no hint, no taking back and no look at his plan."
    </p>
    for drawer in Drawer.all {
      <div class="drawer">
        <h3 class="typed">{drawer.title}</h3>
        for case in Case.all if case.drawer == drawer {
          <Folder case={case} career={career} on.pick={on.pick(case)}/>
        }
      </div>
    }
    <footer><button on.click={on.close()}>"Close"</button></footer>
  </dialog.Dialog>
}

view Folder(case: Case, career: Career, on.pick) {
  <button
    class="folder plain"
    aria-current={if career.case() == case { "true" }}
    on.click={on.pick()}
  >
    <small>"No. {case.number()} · {case.moves} moves"</small>
    <strong>{case.title}</strong>
    <span class="plea">{plea(case)}</span>
    match career.awards.get(case) {
      some(:distinction) => <span class="award">
        <Icon name={icons.star} class="star"/>"Distinction"
      </span>
      some(:pass) => <span class="award">"Granted"</span>
      none => {}
    }
  </button>
}
