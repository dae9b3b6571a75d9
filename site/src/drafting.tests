import ./notation

test "a draft can be won in time, is sensible at each ministry, and reads back as it's written" {
  book = draft(each(1, 2, 3), 5, 1, rounds: 1000) else panic("no draft was found")
  found = search.plan(book, Petition())
  expect found.end.winner() == :ink and 2 < found.lines.size <= 5
  expect Ministry.all.all(ministry => is_sensible(ministry, book.printed_at(ministry)))
  expect notation.parse(notation.write(book)) == book
}
