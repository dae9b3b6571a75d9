import ./fixtures { book_of, nested_book, petition_after }

test "referrals are settled from the top, and each returns to its issuer" {
  book = nested_book()
  deepest = petition_after(book, [0, 0, 0])
  expect deepest.at == :ink and deepest.seals == [:forms, :rain]
  once = petition_after(book, [0, 0, 0, 0])
  expect once.at == :rain and once.seals == [:forms]
  twice = petition_after(book, [0, 0, 0, 0, 1])
  expect twice.at == :forms and twice.seals.is_empty()
}

test "a desk wins only when nothing is outstanding" {
  book = nested_book()
  expect petition_after(book, [0, 0]).ending(book) is none
  expect petition_after(book, [0, 0, 0]).ending(book) is none
  expect petition_after(book, [1]).ending(book) == :granted(:ink)
}

test "the desk's owner wins even if the rival delivers the petition, and then play stops" {
  book = nested_book()
  petition = petition_after(book, [0, 0, 0, 0, 1, 1])
  expect petition.ending(book) == :granted(:ink)
  expect petition.open_lines(book).is_empty()
}

test "a used option is worn out, and a petition with none to use is shelved" {
  book = book_of([(:forms, [:forward(:tea)]), (:tea, [:forward(:forms)])])
  petition = petition_after(book, [0, 0])
  expect petition.options_left == 34
  expect petition.ending(book) == :shelved
}

test "only the top seal decides which options apply" {
  var book = nested_book()
  book.options[slot(:keys, 1)] = rulebook.Option { action: :settle, under: [:gold, none] }
  book.options[slot(:keys, 2)] = rulebook.Option { action: :settle, under: [:red] }

  // Rain's red seal lies on top of the gold one from Forms.
  expect petition_after(book, [0, 0]).open_lines(book) == [0, 2]
}

test "there's nothing to settle on a petition that has no seals" {
  book = book_of([(:forms, [:settle, :forward(:tea)])])
  expect Petition().open_lines(book) == [1]
}
