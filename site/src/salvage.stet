// Reads as much of a save as can be read. The career's and the duels' have the same outline: a game
// in hand, a list of wins, and the wins that have been set aside. A save may be damaged, or come
// from a version with more cases, so each part is read separately, and a bad one doesn't cost the
// rest.
import json { Json, RawJson }

pub data Salvage<Rest, Win> {
  // The save with both of its lists emptied, or none if its game in hand can't be read.
  rest: Rest?,
  wins: List<Win>,
  // The entries that this version can't read, which are kept for one that can.
  set_aside: List<RawJson>,
  // Whether it gives no wins because of damage, and not because it says that there are none.
  // Damage can leave good JSON, whose wins are missing or all make no sense.
  loses_wins: Bool,
}

// Reading this as a type also refuses a save that's marked as being in a later format.
type Outline { set_aside: List<RawJson> = [] }
Outline is Json

// `list` is the name that this save has for its wins. The result is none if the text isn't a JSON
// object, or has something else in place of a list.
pub fn salvage<Rest: Json + Owned, Win: Json + Owned>(text: Str, list: Str) -> Salvage<Rest, Win>? {
  outline = try json.try_decode<Outline>(text)
  members = try json.try_decode<Map<Text, RawJson>>(text)
  listed = try json.try_decode<List<RawJson>?>(members.get(list)?.text() else "null")
  emptied = "\{\"{list}\": [], \"set_aside\": []}"
  rest = json.merged(text, emptied) catch _ { return none }

  var wins = List<Win>(), set_aside = List<RawJson>()
  for entry in (listed else []) + outline.set_aside {
    if json.try_decode<Win>(entry.text()) is some(win) {
      wins.push(win)
    } else {
      set_aside.push(entry)
    }
  }

  loses_wins = wins.is_empty() and listed?.is_empty() != true
  Salvage { rest: json.try_decode<Rest>(rest), wins, set_aside, loses_wins }
}
