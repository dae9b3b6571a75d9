// A rulebook has the options that are printed at each ministry. It's what makes one game differ
// from another.
import ./ministries { Ministry, Wax }

pub const lines_per_ministry = 4
pub const option_count = 36

// Which of a ministry's options is meant, counting from the top.
pub type Line = Int where 0 <= it < lines_per_ministry

pub type Action = forward(Ministry) | refer(Ministry) | settle

// What a ministry can find on top of a petition, where none stands for one that has no seals.
pub const tops: List<Wax?> = [none, :red, :gold, :blue]

// An option applies while what's on top is listed in `under`.
pub data Option { action: Action, under: List<Wax?> }

pub data Rulebook { options: List<Option> } where options.size == option_count

// Where an option is, among all those in a rulebook.
pub fn slot(ministry: Ministry, line: Line) -> Int {
  claim 0 <= result < option_count

  Int(ministry) * lines_per_ministry + line
}

pub proof fn slots_are_distinct(a: Ministry, a_line: Line, b: Ministry, b_line: Line) {
  claim (slot(a, a_line) == slot(b, b_line)) == (a == b and a_line == b_line)
}

pub fn Rulebook.option(self, ministry: Ministry, line: Line) -> read Option {
  @options[slot(ministry, line)]
}

pub fn Rulebook.printed_at(self, ministry: Ministry) -> [Option] {
  // The board is drawn from these, so they have to be the options that the rules use.
  claim result.size == lines_per_ministry
  claim every line: Line { result[line] == @option(ministry, line) }

  first = slot(ministry, 0)
  @options[first..first + lines_per_ministry]
}
