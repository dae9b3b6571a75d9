import ./career { is_fair }
import ./desk { Desk }
import ./keys
import ./office
import ./remarks { remark }
import ./sounds
import ./views/board { Board }
import ./views/guide { Briefing }
import ./views/masthead { Masthead }
import ./views/opponent { Adversary }
import ./views/route { RoutingSlip }
import ./views/sheet { PetitionSheet }
import ./views/turn { Turn }

// No handler or task can save a career but one that a step has made, so the claims in
// desk.stet cover any control that's added later.
claim before office.save(was, now) { is_fair(was, now) }

claim before office.save(was, now) {
  any Desk.after(seen, _) returned next {
    identical(was, seen.career) and identical(now, next.career)
  }
}

claim never uses Storage.set except [office.save, sounds.toggle]
claim never uses office.save except [office.act]

view Page() {
  <div class="office light" on.keydown={keys.press(event)}>
    <Masthead/>
    <main>
      <div class="left">
        <PetitionSheet case={office.career.case} seals={office.game.petition.seals}/>
        if office.game.moves.is_empty() { <Briefing/> }
        <RoutingSlip moves={office.game.moves} inked={office.inked.moves.size}/>
      </div>
      <div class="middle" class.sketching={office.is_sketching}>
        <Board game={office.game} preview={office.preview} verdict={office.inked.ending()}/>
      </div>
      <div class="right">
        <Adversary
          opponent={office.terms.opponent}
          prospect={office.prospect}
          remark={remark(office.terms, office.inked, office.prospect)}
        />
        <Turn/>
      </div>
    </main>
  </div>
}
