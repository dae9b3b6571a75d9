import ./game { Game }
import ./ministries { Ministry }
import ./search

test "the Clerk can win every case, in just the number of moves that it advertises" {
  case = each(Case.all)
  start = Game(case.rulebook())
  end = start.continued(search.plan(start.book, start.petition).lines)
  expect end.ending() == :granted(:ink)
  expect end.moves.size == case.moves
}

test "in every case, each ministry offers different options under each seal" {
  book = each(Case.all).rulebook()
  for ministry in Ministry.all {
    options = book.printed_at(ministry)
    offers = rulebook.tops.map(top => options.map(option => option.under.has(top)))
    expect Set.of(offers).size == 4

    // The page has keys for three choices.
    expect offers.all(offer => offer.count(applies => applies) <= 3)
  }
}
