// The nine ministries, and the two sides that have desks in them. These are the same in every
// game.

pub type Wax = red | gold | blue

// The ministries stand in a square, and are listed row by row.
pub table Ministry | title: Str | wax: Wax {
  fog              | "Fog"      | :gold
  bells            | "Bells"    | :blue
  keys             | "Keys"     | :red
  rain             | "Rain"     | :red
  forms            | "Forms"    | :gold
  birds            | "Birds"    | :blue
  ink              | "Ink"      | :blue
  tea              | "Tea"      | :red
  haste            | "Haste"    | :gold
}

pub fn Ministry.column(self) -> Int { Int(self) % 3 }
pub fn Ministry.row(self) -> Int { Int(self) / 3 }

// The ministries next door to this one, including those across a corner.
pub fn Ministry.neighbors(self) -> List<Ministry> {
  Ministry.all.filter(
    other => max((other.column() - @column()).abs(), (other.row() - @row()).abs()) == 1
  )
}

expect Ministry.ink.neighbors() == [:rain, :forms, :tea]
expect Ministry.forms.neighbors().size == 8

// A side is named after its desk, whoever is sitting there. Ink always moves first.
pub table Side | desk: Ministry {
  ink          | :ink
  keys         | :keys
}

pub fn Side.rival(self) -> Side {
  claim result != self

  if self == :ink { :keys } else { :ink }
}

// The side whose desk is in this ministry.
pub fn Ministry.resident(self) -> Side? { Side.all.first_where(side => side.desk == self) }
