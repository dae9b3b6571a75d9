import ./bout { Papers }
import ./opponents { officials }
import ./search

fn in_hand(duels: Duels) -> Bout { duels.in_hand else panic("there's no duel") }

// Both sides play perfectly from here to the end.
fn play_out(edit duels: Duels) {
  game = in_hand(duels).game()
  for move in game.continued(search.plan(game.book, game.petition).lines).moves[game.moves.size..] {
    duels.keep(in_hand(duels).after_move(move.side(), move.line))
  }
}

fn win(edit duels: Duels, papers: Papers, opponent: Opponent) {
  duels.start(Terms { papers, opponent })
  play_out(edit duels)
}

test "the record counts different files for each official, and no cases or friends" {
  var duels = Duels()
  for number in [1, 2, 1] { win(edit duels, :file(FileNumber(number)), :junior) }
  win(edit duels, :file(2), :secretary)
  win(edit duels, :case(:goose), :deputy)
  win(edit duels, :file(3), :friend)
  expect officials.map(official => duels.files_won(official)) == [2, 0, 1]
  expect duels.record.size == 3
}

test "help counts against its own duel, and not the next" {
  var duels = Duels()
  duels.start(Terms { papers: :file(1), opponent: :junior })
  duels.keep(in_hand(duels).with_help())
  play_out(edit duels)
  expect duels.record.is_empty()
  win(edit duels, :file(1), :junior)
  expect duels.files_won(:junior) == 1
}

test "going back counts as help, unless it's to the player's own first move" {
  (file, number, had_help) = each((1, 1, false), (1, 3, true), (2, 2, false), (2, 4, true))
  var duels = Duels()
  win(edit duels, :file(FileNumber(file)), :deputy)
  duels.keep(in_hand(duels).rewound_to(number))
  expect duels.in_hand?.had_help == had_help and duels.in_hand?.lines.size == number - 1
  expect duels.files_won(:deputy) == 1
}

test "the next file is one that isn't on his record, going round" {
  var duels = Duels {
    record: Set.of(List.filled_by(200, i => (Opponent.junior, FileNumber(i + 1)))),
  }

  expect duels.next_file(:junior, 7) is none
  expect duels.next_file(:deputy, 7) == 8 and duels.next_file(:deputy, 200) == 1
  duels.record.retain(win => win.1 != 3)
  expect duels.next_file(:junior, 7) == 3
  duels.record.retain(win => win.1 != 9)
  expect duels.next_file(:junior, 7) == 9
}

test "duels are read just as they were saved" (
  in_hand: Bout?,
  is_showing: Bool,
  record: Set<(Opponent, FileNumber)>,
) {
  duels = Duels { in_hand, is_showing, record }
  expect read_duels(json.encode(duels)) == duels
}

test "a duel or a win that can't be read costs nothing else, and the win is saved again" {
  duel = each(
    `{"terms":{"papers":{"file":201},"opponent":"junior"}}`,
    `{"terms":{"papers":{"case":"seventeenth"},"opponent":"junior"}}`,
    `{"terms":{"papers":{"file":1},"opponent":"minister"}}`,
    `{"terms":{"papers":{"file":1},"opponent":"junior"},"lines":[4]}`,
    `"nonsense"`,
  )

  stranger = each(`["junior",201]`, `["minister",1]`, "null")
  text = "\{\"in_hand\":{duel},\"is_showing\":true,\"record\":[{stranger},[\"deputy\",7]]}"
  duels = read_duels(text) else panic("the record was lost")
  expect duels.showing() is none and duels.record == Set.of([(Opponent.deputy, FileNumber(7))])
  expect json.encode(duels).contains(stranger)
}

test "a duel is read from the form in which it was first saved" {
  text =
    `{"in_hand":{"terms":{"papers":{"file":2},"opponent":"junior"},"lines":[1]},"is_showing":true}`
  expect read_duels(text)?.showing()
    == Bout { terms: Terms { papers: :file(2), opponent: :junior }, lines: [1] }
}
