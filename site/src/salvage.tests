// What `salvage` makes of a save whose wins are numbers, as the wins, the entries that are set
// aside, and whether that's a loss.
fn found_in(text: Str) -> (List<Int>, Text, Bool)? {
  found = try salvage<Outline, Int>(text, "wins")
  (found.wins, json.encode(found.set_aside), found.loses_wins)
}

test found_in {
  `{"wins":[1,"x"],"set_aside":[2,null]}` => ([1, 2], `["x",null]`, false)
  `{"wins":[],"set_aside":["x"]}`         => ([], `["x"]`, false)
  `{"wins":["x"]}`                        => ([], `["x"]`, true)
  `{"wins":null}`                         => ([], "[]", true)
  `{"wnis":[1]}`                          => ([], "[]", true)
  `{"wins":1}`                            => none
  `{"wins":[1],"set_aside":2}`            => none
  `{"stet_version":2,"wins":[1]}`         => none
  `{"wins":[1]`                           => none
}
