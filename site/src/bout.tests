import ./games { goose_win, lines_of, to_ink, to_tea }

const goose = Bout { terms: Terms { papers: :case(:goose), opponent: :secretary } }

test "nobody can move out of turn" {
  expect goose.after_move(:keys, to_tea) == goose
  expect goose.after_move(:ink, to_tea).after_move(:ink, to_tea).lines == [to_tea]
}

test "only a move that was really made can be gone back to" {
  // The third of these lines breaks the rules, since there's nothing to settle at Rain.
  saved = Bout { ..goose, lines: lines_of(:case(:goose), goose_win[..2]) + [3, to_ink] }
  expect saved.rewound_to(each(-1, 0, 3, 5)) == saved
  expect saved.rewound_to(2) == Bout { ..goose, lines: [to_tea], had_help: true }
}
