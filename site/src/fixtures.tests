// Small rulebooks that are written by hand, for the tests to share.
import ./ministries { Ministry, Wax }
import ./petition { Petition }
import ./rulebook { Action, Line, Option, Rulebook, option_count, slot, tops }

// These actions apply under any seal. The lines that are left over never apply.
pub fn book_of(ministries: [(Ministry, List<Action>)]) -> Rulebook {
  var options = List.filled(option_count, Option { action: :settle, under: [] })
  for (ministry, actions) in ministries {
    for line, action in actions {
      options[slot(ministry, line)] = Option { action, under: tops }
    }
  }

  Rulebook { options }
}

pub fn petition_after(book: Rulebook, lines: [Line]) -> Petition {
  var petition = Petition()
  for line in lines {
    if not petition.can_use(book, line) { panic("the test made an illegal move") }
    petition = petition.after(book, line)
  }

  petition
}

// One errand inside another, which passes over both desks before the Clerk wins.
pub fn nested_book() -> Rulebook {
  book_of([
    (:forms, [:refer(:rain), :forward(:ink)]),
    (:rain, [:refer(:keys), :settle]),
    (:keys, [:forward(:ink)]),
    (:ink, [:settle]),
  ])
}
