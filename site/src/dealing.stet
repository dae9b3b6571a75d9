// Deals rulebooks at random. The files are dealt from their seeds, so any change to what's drawn
// here changes all of them.
import random { Rng }
import ./ministries { Ministry, Wax }
import ./rulebook { Action, Line, Option, Rulebook, lines_per_ministry, tops }

pub fn deal(edit rng: Rng) -> Rulebook {
  Rulebook { options: Ministry.all.flat_map(ministry => deal_ministry(ministry, edit rng)) }
}

fn deal_ministry(ministry: Ministry, edit rng: Rng) -> List<Option> {
  loop {
    var options = List<Option>()
    for line in 0..lines_per_ministry {
      action = random_action(ministry, line, edit rng)
      options.push(Option { action, under: random_tops(ministry, edit rng) })
    }

    if is_sensible(ministry, options) { return options }
  }
}

// Every ministry can forward, refer and settle, and prints them in that order.
pub fn random_action(ministry: Ministry, line: Line, edit rng: Rng) -> Action {
  to = rng.choice(ministry.neighbors()) else panic("every ministry has neighbors")
  match line {
    0 => :forward(to)
    1 => if rng.chance(0.5) { :forward(to) } else { :refer(to) }
    2 => :refer(to)
    else => :settle
  }
}

pub fn random_tops(ministry: Ministry, edit rng: Rng) -> List<Wax?> {
  var chosen = List<Wax?>()
  for top in possible_tops(ministry) {
    if rng.chance(0.6) { chosen.push(top) }
  }

  chosen
}

// A petition that reaches a desk with no seals has ended the game, so nothing is printed for that.
fn possible_tops(ministry: Ministry) -> List<Wax?> {
  tops.filter(top => top is not none or ministry.resident() is none)
}

// A ministry offers two or three options under each seal, and never the same ones under two seals.
// None of its options is a duplicate, or one that could never be used.
pub fn is_sensible(ministry: Ministry, options: [Option]) -> Bool {
  offers = possible_tops(ministry).map(top => options.map(option => option.under.has(top)))
  are_distinct(offers)
    and offers.all(offer => 2 <= offer.count(applies => applies) <= 3)
    and are_distinct(options.map(option => option.action))
    and options.all(option => not option.under.is_empty())
    and options.all(option => option.action != :settle or not option.under.has(none))
}

fn are_distinct<T: Equal>(items: [T]) -> Bool {
  items.all(item => items.count(other => other == item) == 1)
}
