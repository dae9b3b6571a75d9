import codec
import sha256
import ./cases { Case }
import ./dealing { is_sensible }
import ./fixtures { plain_best_lines, plain_value }
import ./ministries { Ministry }
import ./notation
import ./petition { Petition }
import ./rulebook { option_count }
import ./sifting

fn numbers() -> List<FileNumber> { List.filled_by(200, i => FileNumber(i + 1)) }

test parse_number {
  "1"                    => 1
  " 200 "                => 200
  "0"                    => none
  "201"                  => none
  "-1"                   => none
  "1.5"                  => none
  ""                     => none
  "seven"                => none
  "99999999999999999999" => none
}

test "every file can be won from the player's desk whatever he does, and in no fewer than 7 moves" {
  set_time_limit(120s)
  for number in numbers() {
    // This tries every game to its end, and scores it for Ink, who moves first.
    value = plain_value(rulebook(number), Petition(), option_count)
    expect if number % 2 == 1 { value > 0 } else { value < 0 }
    expect favorite(number).desk == if number % 2 == 1 { :ink } else { :keys }
    expect option_count + 1 - value.abs() >= 7
  }
}

// The chance of a shelving, when the player looks 4 moves ahead and the Junior 2.
fn chance_of_shelving(book: Rulebook, petition: Petition, side: Side) -> F64 {
  if petition.ending(book) is some(ending) {
    return if ending == :shelved { 1.0 } else { 0.0 }
  }

  var lines = plain_best_lines(book, petition, if petition.turn == side { 4 } else { 2 })
  if petition.turn != side { lines.remove_range(0, lines.size - 1) }
  lines.sum(line => chance_of_shelving(book, petition.after(book, line), side)) / F64(lines.size)
}

test "at most a third of the games against the Junior end shelved" {
  set_time_limit(120s)
  chances = numbers().map(n => chance_of_shelving(rulebook(n), Petition(), favorite(n)))
  expect chances.sum() / 200.0 <= 1.0 / 3.0
}

test "each file has a plea and a rulebook of its own" {
  books = numbers().map(rulebook) + Case.all.map(case => case.rulebook())
  expect Set.of(books.map(book => notation.write(book))).size == 216
  expect Set.of(numbers().map(plea)).size == 200
  expect plea(1) == "to have a weathercock formally pardoned"
}

test "in every file, each ministry offers two or three options under each seal" {
  for number in numbers() {
    book = rulebook(number)
    expect Ministry.all.all(ministry => is_sensible(ministry, book.printed_at(ministry)))
  }
}

// Saved duels and records name a file only by its number.
test "the files are the same as when they were first dealt" {
  printed = numbers().map(number => notation.write(rulebook(number))).join("\n")
  expect codec.hex(sha256.sha256(printed))[..16] == "c8b80c1c85412869"
}

test "the seeds are the ones that sifting finds" {
  expect sifting.next_seed(seeds[0], favorite(2)) == seeds[1]
  expect sifting.next_seed(seeds[1], favorite(3)) == seeds[2]
}
