// The nine ministries, and the petition on its way among them.
import ../bout { Terms }
import ../game { Game, Move }
import ../ministries { Ministry }
import ../petition { Ending, Petition }
import ./arrow { Arrow }
import ./building { Building }
import ./seal { Seal }

pub view Board(terms: Terms, game: Game, preview: Move?, verdict: Ending?) {
  <div class="board">
    for ministry in Ministry.all {
      <Building
        ministry={ministry}
        book={game.book}
        petition={preview?.after else game.petition}
        is_current={game.petition.at == ministry}
      />
    }
    if preview is some(move) { <Arrow move={move}/> }
    <Token petition={game.petition}/>
    match verdict {
      some(:granted(winner)) => <p class="verdict by-{winner.name}">
        if terms.is_human(winner) { "Granted" } else { "Refused" }
      </p>
      some(:shelved) => <p class="verdict">"Shelved"</p>
      none => {}
    }
  </div>
}

view Token(petition: Petition) {
  <div
    class="token"
    aria-hidden="true"
    style.translate="{petition.at.column() * 100}% {petition.at.row() * 100}%"
  >
    <div class="leaf">
      <svg viewBox="0 0 40 50">
        <path class="sheet" d="M1 1h28l10 10v38H1z"/>
        <path class="writing" d="M29 1v10h10M7 10h15M7 17h26M7 23h26M7 29h20M8 41q4-9 6-2t6-1 9 0"/>
      </svg>
      // More than five seals are squeezed together, so that they don't cover the ministry above.
      gaps = max(petition.seals.size - 1, 4)
      for height, ministry in petition.seals key (height, ministry) {
        <Seal ministry={ministry} class="stacked" style.bottom="{4 + height * 56 / gaps}%"/>
      }
    </div>
  </div>
}
