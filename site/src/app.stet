import widgets/tabs
import ./career { is_fair_career }
import ./damage
import ./desk { Desk }
import ./duels { is_fair_duels }
import ./keys
import ./office
import ./remarks { remark }
import ./saves
import ./sounds
import ./views/board { Board }
import ./views/guide { Briefing }
import ./views/masthead { Masthead }
import ./views/notice { Notice }
import ./views/opponent { Adversary }
import ./views/route { RoutingSlip }
import ./views/sheet { PetitionSheet }
import ./views/steady { Steady }
import ./views/turn { Turn }

// No handler or task can save a career or a duel but one that a step has made, so the claims in
// desk.stet cover any control that's added later.
claim before saves.save_career(was, now) { is_fair_career(was, now) }
claim before saves.save_duels(was, now) { is_fair_duels(was, now) }

claim before saves.save_career(was, now) {
  any Desk.after(seen, _) returned next {
    identical(was, seen.career) and identical(now, next.career)
  }
}

claim before saves.save_duels(was, now) {
  any Desk.after(seen, _) returned next {
    identical(was, seen.duels) and identical(now, next.duels)
  }
}

claim never uses Storage.set except [saves.save_career, saves.save_duels, sounds.toggle]
claim never uses saves.save_career except [office.act]
claim never uses saves.save_duels except [office.act]

view Page() {
  <Steady
    class="office light"
    class.at-keys={office.terms.player() == :keys}
    on.keydown={keys.press(event)}
  >
    <Masthead/>
    if saves.duels.in_hand is none {
      <Table/>
    } else {
      <tabs.Panel id="trays"><Table/></tabs.Panel>
    }
  </Steady>
}

// The game that's showing.
view Table() {
  <main>
    <div class="left">
      <PetitionSheet terms={office.terms} seals={office.game.petition.seals}/>
      if office.game.moves.is_empty() and office.awaits_human {
        <Briefing opponent={office.terms.opponent}/>
      }
      <RoutingSlip terms={office.terms} moves={office.game.moves} inked={office.inked.moves.size}/>
    </div>
    <div class="middle" class.sketching={office.is_sketching}>
      <Board
        terms={office.terms}
        game={office.game}
        preview={office.preview}
        verdict={office.inked.ending()}
      />
    </div>
    <div class="right">
      // The notice has his place, so that it covers no control, and moves none when it goes.
      if not damage.lost.is_empty() {
        <Notice/>
      } else {
        <Adversary
          opponent={office.terms.opponent}
          prospect={office.prospect}
          remark={remark(office.terms, office.inked, office.prospect)}
        />
      }
      <Turn/>
    </div>
  </main>
}
