import ./fixtures { book_of, nested_book, petition_after }

test "the Secretary passes up their own desk while a referral remains" {
  book =
    book_of([(:forms, [:refer(:bells), :forward(:keys)]), (:bells, [:forward(:keys), :settle])])

  // Going straight to Keys would strand the petition there. Settling makes the Clerk deliver it.
  petition = petition_after(book, [0])
  expect best_line(book, petition) == 1
  expect forecast(book, petition) == :granted(:keys)
  expect forecast(book, petition_after(book, [0, 0])) == :shelved
}

test "a plan runs through one errand inside another" {
  book = nested_book()
  found = plan(book, petition_after(book, [0, 0]))
  expect found.lines == [0, 0, 1, 1]
  expect found.end.winner() == :ink
}

test "a winner takes the short way, and a loser the long one" {
  expect best_line(nested_book(), Petition()) == 1
  losing = book_of([(:forms, [:forward(:keys), :forward(:bells)]), (:bells, [:forward(:keys)])])
  expect best_line(losing, Petition()) == 1
}

test "between two draws, it chooses the one that sets a trap" {
  book = book_of([
    (:forms, [:forward(:fog), :forward(:tea)]),
    (:tea, [:forward(:ink), :forward(:haste)]),
  ])

  expect forecast(book, Petition()) == :shelved
  expect best_line(book, Petition()) == 1
}
