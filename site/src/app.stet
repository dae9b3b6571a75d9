import ./keys
import ./office
import ./outlook
import ./views/board { Board }
import ./views/guide { Briefing }
import ./views/masthead { Masthead }
import ./views/route { RoutingSlip }
import ./views/secretary { Secretary }
import ./views/sheet { PetitionSheet }
import ./views/turn { Turn }

view Page() {
  <div class="office light" on.keydown={keys.press(event)}>
    <Masthead/>
    <main>
      <div class="left">
        <PetitionSheet case={office.career.case} seals={office.game.petition.seals}/>
        if office.game.moves.is_empty() { <Briefing/> }
        <RoutingSlip moves={office.game.moves} inked={office.inked.moves.size}/>
      </div>
      <div class="middle" class.sketching={office.is_sketching}>
        <Board game={office.game} preview={office.preview} verdict={office.inked.ending()}/>
      </div>
      <div class="right">
        <Secretary
          prospect={if office.inked.moves.is_empty() { none } else { office.future.ending }}
          remark={outlook.remark(office.career.case, office.inked, office.future)}
        />
        <Turn/>
      </div>
    </main>
  </div>
}
