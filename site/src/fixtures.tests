// A new player's desk, small rulebooks and a plain search, for the tests to share.
import ./career { Career }
import ./desk { Desk }
import ./duels { Duels }
import ./ministries { Ministry, Wax }
import ./petition { Petition }
import ./rulebook { Action, Line, Option, Rulebook, option_count, slot, tops }

pub fn new_desk() -> Desk { Desk { career: Career(), duels: Duels() } }

// These actions apply under any seal. The lines that are left over never apply.
pub fn book_of(ministries: [(Ministry, List<Action>)]) -> Rulebook {
  var options = List.filled(option_count, Option { action: :settle, under: [] })
  for (ministry, actions) in ministries {
    for line, action in actions {
      options[slot(ministry, line)] = Option { action, under: tops }
    }
  }

  Rulebook { options }
}

pub fn petition_after(book: Rulebook, lines: [Line]) -> Petition {
  var petition = Petition()
  for line in lines {
    if not petition.can_use(book, line) { panic("the test made an illegal move") }
    petition = petition.after(book, line)
  }

  petition
}

// One errand inside another, which passes over both desks before the Clerk wins.
pub fn nested_book() -> Rulebook {
  book_of([
    (:forms, [:refer(:rain), :forward(:ink)]),
    (:rain, [:refer(:keys), :settle]),
    (:keys, [:forward(:ink)]),
    (:ink, [:settle]),
  ])
}

// The plain way of looking ahead, which tries every move and shares nothing with the search.
// These are the options that come out best, from the top down.
pub fn plain_best_lines(book: Rulebook, petition: Petition, sight: Int) -> List<Line> {
  lines = petition.open_lines(book)
  best = plain_value(book, petition, sight)
  lines.filter(line => -plain_value(book, petition.after(book, line), sight - 1) == best)
}

// For the side to move, a win is above zero and a loss below it, by the sight that's left over.
pub fn plain_value(book: Rulebook, petition: Petition, sight: Int) -> Int {
  if petition.seals.is_empty() and petition.at is :ink | :keys {
    return if petition.at == petition.turn.desk { sight + 1 } else { -sight - 1 }
  }

  if sight == 0 { return 0 }
  lines = petition.open_lines(book)
  lines.map(line => -plain_value(book, petition.after(book, line), sight - 1)).max() else 0
}
