import ./office
import ./outlook
import ./views/board { Board }
import ./views/route { RoutingSlip }
import ./views/secretary { Secretary }
import ./views/sheet { PetitionSheet }
import ./views/turn { Turn }

view Page() {
  <div class="office light">
    <header><h1>"Referred " <em>"to Another"</em> " Ministry"</h1></header>
    <main>
      <div class="left">
        <PetitionSheet case={office.career.case} seals={office.game.petition.seals}/>
        <RoutingSlip moves={office.game.moves}/>
      </div>
      <div class="middle"><Board game={office.game}/></div>
      <div class="right">
        <Secretary
          prospect={if office.game.moves.is_empty() { none } else { office.future.ending }}
          remark={outlook.remark(office.career.case, office.game, office.future)}
        />
        <Turn/>
      </div>
    </main>
  </div>
}
