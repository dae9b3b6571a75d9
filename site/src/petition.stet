// The rules of play. Other files can read a Petition, but can only get one from `new` and `after`.
must not panic

import ./ministries { Ministry, Side, Wax }
import ./rulebook { Line, Rulebook, lines_per_ministry, option_count, slot }

pub type Petition {
  pub readonly at: Ministry,
  pub readonly turn: Side,
  // The ministry that issued each outstanding referral. The last is the top seal.
  pub readonly seals: List<Ministry>,
  pub readonly options_left: Int,
  spent: [Bool; option_count],
}
  claim @options_left == @spent.count(is_spent => not is_spent)
  claim @seals.size + @options_left <= option_count

pub type Ending = granted(Side) | shelved

pub fn Petition.new() -> Petition {
  claim result.seals.is_empty() and result.options_left == option_count

  Petition {
    at: :forms,
    turn: :ink,
    seals: [],
    options_left: option_count,
    spent: [false; option_count],
  }
}

pub fn Petition.top_wax(self) -> Wax? {
  claim result == if @seals.is_empty() { none } else { some(@seals[@seals.size - 1].wax) }

  @seals.last()?.wax
}

pub fn Petition.is_spent(self, ministry: Ministry, line: Line) -> Bool {
  @spent[slot(ministry, line)]
}

// A desk's owner wins no matter who sent the petition there.
pub fn Petition.winner(self) -> Side? {
  claim every side: Side {
    (result == some(side)) == (@at == side.desk and @seals.is_empty())
  }

  if @seals.is_empty() { @at.resident() } else { none }
}

// Whether this option, at the ministry where the petition is, may be used now.
pub fn Petition.can_use(self, book: Rulebook, line: Line) -> Bool {
  spec printed = book.option(@at, line)
  spec applies = printed.under.has(@top_wax()) and (printed.action != :settle or @seals.size > 0)
  claim result == (applies and not @is_spent(@at, line) and @winner() is none)

  option = book.option(@at, line)
  if @is_spent(@at, line) or not option.under.has(@top_wax()) { return false }
  if option.action == :settle and @seals.is_empty() { return false }
  @winner() is none
}

pub fn Petition.open_lines(self, book: Rulebook) -> List<Line> {
  claim every line: Line { result.has(line) == @can_use(book, line) }

  var lines = List<Line>()
  for line in 0..lines_per_ministry {
    if @can_use(book, line) { lines.push(line) }
  }

  lines
}

pub fn Petition.ending(self, book: Rulebook) -> Ending? {
  claim (result is none) == any line: Line { @can_use(book, line) }
  claim every side: Side {
    (result == some(Ending.granted(side))) == (@at == side.desk and @seals.is_empty())
  }

  if @winner() is some(side) { return :granted(side) }
  if @open_lines(book).is_empty() { :shelved } else { none }
}

// The petition as it is once this option has been used.
pub fn Petition.after(self, book: Rulebook, line: Line) -> Petition {
  require @can_use(book, line)

  // Only the top of the stack ever changes, and a settled referral goes back to its issuer.
  claim match book.option(@at, line).action {
    :forward(to) => result.at == to and result.seals == @seals
    :refer(to) => result.at == to and result.seals == @seals + [@at]
    :settle => result.seals + [result.at] == @seals
  }

  // The move spends its own option and no other, and none comes back.
  claim every ministry: Ministry {
    every other: Line {
      result.is_spent(ministry, other)
        == (@is_spent(ministry, other) or (ministry == @at and other == line))
    }
  }

  claim result.options_left == @options_left - 1
  claim result.turn != @turn

  var next = copy self
  next.turn = @turn.rival()
  next.spent[slot(@at, line)] = true
  next.options_left -= 1
  match book.option(@at, line).action {
    :forward(to) => next.at = to
    :refer(to) => {
      next.seals.push(@at)
      next.at = to
    }
    :settle => next.at = next.seals.pop() else never
  }

  next
}
