// The player's career as the Clerk: the case in hand, and those that have been won.
import json { Json, RawJson }
import ./bout { Bout, Terms, carries_on, is_won, remembers_help }
import ./cases { Case }
import ./rulebook { Line }
import ./salvage { Salvage, salvage }

// A distinction is for a win from the first move with no help.
pub type Award = pass | distinction
pub Award is Json

pub type Career {
  pub readonly in_hand: Bout,
  pub readonly awards: Map<Case, Award> = Map(),
  // Awards that this version can't read, which are kept for one that can.
  set_aside: List<RawJson> = [],
}
  claim @in_hand.terms.papers is :case(_) and @in_hand.terms.opponent == :secretary
  claim every pub method { is_fair_career(old self, self) }

// What has to be true of any change to a career.
pub spec fn is_fair_career(was: Career, now: Career) -> Bool {
  keeps_awards(was, now)
    and earns_awards(was, now)
    and rewards_wins(was, now)
    and remembers_help(was.in_hand, now.in_hand)
}

// No award is lost or lowered.
spec fn keeps_awards(was: Career, now: Career) -> Bool {
  now.set_aside == was.set_aside and every case, award in was.awards {
    now.awards.get(case) == award or now.awards.get(case) == :distinction
  }
}

// A new or higher award is for a game that has just been won, and a distinction needs no help.
spec fn earns_awards(was: Career, now: Career) -> Bool {
  every case: Case {
    if now.awards.get(case) != was.awards.get(case) {
      case == was.case()
        and case == now.case()
        and is_won(now.in_hand)
        and not is_won(was.in_hand)
        and (now.awards.get(case) == :pass or not was.in_hand.had_help)
    }
  }
}

// Every win is rewarded, even if it's the Secretary who delivers the petition.
spec fn rewards_wins(was: Career, now: Career) -> Bool {
  if is_won(was.in_hand) or not is_won(now.in_hand) { return true }
  now.awards.has(now.case())
    and (was.in_hand.had_help or now.awards.get(now.case()) == :distinction)
}

// A case is always played against the Secretary.
fn terms_of(case: Case) -> Terms { Terms { papers: :case(case), opponent: :secretary } }

pub fn Career.new() -> Career {
  claim result.awards.is_empty() and result.in_hand.lines.is_empty() and not result.in_hand.had_help

  Career { in_hand: Bout { terms: terms_of(:goose) } }
}

pub fn Career.case(self) -> Case {
  claim @in_hand.terms.papers == :case(result)

  :case(case) = @in_hand.terms.papers else never
  case
}

pub fn Career.open(edit self, case: Case) {
  claim @case() == case and @in_hand.lines.is_empty() and not @in_hand.had_help

  @in_hand = Bout { terms: terms_of(case) }
}

// Takes the case in hand as it now stands, and gives its award if it has just been won.
pub fn Career.keep(edit self, bout: Bout) {
  proved require carries_on(@in_hand, bout)
  claim @in_hand == bout
  claim bout.has_won_since(old @in_hand) or identical(self, Career { ..old self, in_hand: bout })

  if bout.has_won_since(@in_hand) {
    case = @case()
    if not bout.had_help {
      @awards[case] = :distinction
    } else if not @awards.has(case) {
      @awards[case] = :pass
    }
  }

  @in_hand = bout
}

// The next case that hasn't been won, going round to any that were skipped.
pub fn Career.next_case(self) -> Case? {
  unwon = Case.all.filter(case => not @awards.has(case))
  unwon.first_where(case => case.number() > @case().number()) else unwon.first()
}

// A career is saved in the form that it had before there were duels, which every version can read.
pub data SavedCareer {
  case: Case = :goose,
  lines: List<Line> = [],
  had_help: Bool = false,
  awards: Map<Case, Award> = Map(),
  set_aside: List<RawJson> = [],
}

pub SavedCareer is Json

pub Career is StandIn {
  fn stand_in(self) -> SavedCareer {
    Bout { lines, had_help, .. } = @in_hand
    SavedCareer { case: @case(), lines, had_help, awards: @awards, set_aside: @set_aside }
  }

  fn from_stand_in(take saved: SavedCareer) -> Career? {
    SavedCareer { case, lines, had_help, awards, set_aside } = take saved
    Career { in_hand: Bout { terms: terms_of(case), lines, had_help }, awards, set_aside }
  }
}

fn salvage_career(text: Str) -> Salvage<Career, (Case, Award)>? { salvage(text, "awards") }

pub fn read_career(text: Str) -> Career? {
  found = try salvage_career(text)
  var career = Career { ..(found.rest else Career()), set_aside: found.set_aside }
  for (case, award) in found.wins {
    if career.awards.get(case) != :distinction { career.awards[case] = award }
  }

  career
}

pub fn loses_awards(text: Str) -> Bool { salvage_career(text)?.loses_wins else true }
