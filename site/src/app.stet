import ./cases { Case }
import ./game { Game }
import ./views/board { Board }

view Page() {
  <div class="office light">
    <header><h1>"Referred " <em>"to Another"</em> " Ministry"</h1></header>
    <main>
      <div class="middle"><Board game={Game(Case.goose.rulebook())}/></div>
    </main>
  </div>
}
