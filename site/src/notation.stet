// A rulebook as text, with a line for each ministry, such as this one:
//
//     fog: forward rain -rb, refer forms gb, refer bells -r, settle rg
//
// An option's last word has the seals that it applies under: red, gold, blue, or - for no seal.
import ./ministries { Ministry, Wax }
import ./rulebook { Action, Option, Rulebook, lines_per_ministry, tops }

table mark(top: Wax?) -> Str {
  none        => "-"
  some(:red)  => "r"
  some(:gold) => "g"
  some(:blue) => "b"
}

pub fn write(book: Rulebook) -> Text {
  Ministry.all
    .map(ministry => "{ministry.name}: {book.printed_at(ministry).map(write_option).join(", ")}")
    .join("\n")
}

fn write_option(option: Option) -> Text {
  marks = option.under.map(mark).join("")
  match option.action {
    :forward(to) => "forward {to.name} {marks}"
    :refer(to) => "refer {to.name} {marks}"
    :settle => "settle {marks}"
  }
}

pub fn parse(text: Str) -> Rulebook? {
  lines = text.lines()
  if lines.size != Ministry.all.size { return none }

  var options = List<Option>()
  for i, line in lines {
    printed = (try line.strip_prefix("{Ministry.all[i].name}:")).split(',').list()
    if printed.size != lines_per_ministry { return none }
    for words in printed { options.push(try parse_option(words.trim())) }
  }

  Rulebook { options }
}

fn parse_option(text: Str) -> Option? {
  (words, some(marks)) = text.cut_last(' ') else return none
  under = tops.filter(top => marks.contains(mark(top)))
  if under.size != marks.size { return none }
  Option { action: try parse_action(words), under }
}

fn parse_action(text: Str) -> Action? {
  match text.split(' ').list() {
    ["forward", to] => :forward(try Ministry.from_name(to))
    ["refer", to] => :refer(try Ministry.from_name(to))
    ["settle"] => :settle
    else => none
  }
}

expect parse_option("refer tea -b") == Option { action: :refer(:tea), under: [none, :blue] }
expect parse_option("refer tea x") is none
expect parse_option("forward nowhere r") is none
expect parse("fog: settle r") is none
