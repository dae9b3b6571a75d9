import ./games { goose_win, lines_of, to_ink }

fn goose(moves: [Str], had_help: Bool = false) -> Bout {
  Bout { terms: terms_of(:goose), lines: lines_of(:case(:goose), moves), had_help }
}

test "a later win can raise an award, but never lowers it" {
  var career = Career()
  for (had_help, award) in [
    (true, Award.pass),
    (false, Award.distinction),
    (true, Award.distinction),
  ] {
    career = Career { ..career, in_hand: goose(goose_win[..2], had_help: had_help) }
    career.keep(career.in_hand.after_move(:ink, to_ink))
    expect career.awards.get(:goose) == award
  }
}

test "the next case is one that hasn't been won" {
  var career = Career { ..Career(), awards: Map.of(Case.all, case => (case, Award.pass)) }
  career.open(:pencil)
  expect career.next_case() is none
  career.awards.retain((case, _) => case != :window)
  expect career.next_case() == :window
  career.awards.retain((case, _) => case != :echo)
  expect career.next_case() == :echo
}

test "a win counts when the Secretary delivers the petition" {
  var career = Career { in_hand: goose(["Forward to Tea"]) }
  career.keep(career.in_hand.after_move(:keys, to_ink))
  expect career.awards.get(:goose) == :distinction
}

test "a career is read just as it was saved" (
  case: Case,
  lines: List<Line>,
  had_help: Bool,
  awards: Map<Case, Award>,
) {
  career = Career { in_hand: Bout { terms: terms_of(case), lines, had_help }, awards }
  expect read_career(json.encode(career)) == career
}

test "whatever else in a save can't be read, every award is kept, and is saved again" (
  awards: Map<Case, Award>,
  place: u8,
) {
  run = each(`"case":"echo"`, `"case":"seventeenth"`, `"lines":[4]`, `"lines":"1"`, `"had_help":2`)
  stranger = each(`["seventeenth","pass"]`, `["goose","medal"]`, `{"case":"goose"}`, "null")
  var entries = awards.map((case, award) => json.encode((case, award)))
  entries.insert(Int(place) % (entries.size + 1), stranger)

  var text = "\{{run},\"awards\":[{entries.join(",")}]}"
  for _ in 0..2 {
    var career = read_career(text) else panic("every award was lost")
    expect career.awards == awards
    career.open(:window)
    text = json.encode(career)

    // The version that wrote this one will want it back.
    expect text.contains(stranger)
  }
}

test "an award that an older version set aside comes back, and never lowers another" {
  awards = `"awards": [["goose", "distinction"], ["window", "pass"]]`
  set_aside = `"set_aside": [["goose", "pass"], ["window", "distinction"], ["echo", "pass"]]`
  career = read_career("\{{awards}, {set_aside}}") else panic("it couldn't be read")
  expect career.awards.map((case, award) => (case, award))
    == [(:goose, :distinction), (:window, :distinction), (:echo, :pass)]
  expect career.set_aside.is_empty()
}
