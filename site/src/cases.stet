// The case files, in order of difficulty. A test checks that the Clerk can win each one.
import json { Json }
import ./notation
import ./rulebook { Rulebook }

pub table Drawer | title: Str {
  induction      | "Induction"
  routine        | "Routine"
  tangled        | "Tangled"
  byzantine      | "Byzantine"
}

// `moves` is how long a win takes, counting both sides' moves, when neither makes a mistake.
pub table Case | title: Str         | drawer: Drawer | moves: Int {
  goose        | "The Goose"        | :induction     | 3
  window       | "The Window"       | :induction     | 5
  pencil       | "The Pencil"       | :induction     | 7
  puddle       | "The Puddle"       | :induction     | 9
  bench        | "The Bench"        | :routine       | 9
  tuesday      | "The Tuesday"      | :routine       | 11
  echo         | "The Echo"         | :routine       | 11
  queue        | "The Queue"        | :routine       | 11
  shade        | "The Shade"        | :tangled       | 13
  comma        | "The Comma"        | :tangled       | 13
  lighthouse   | "The Lighthouse"   | :tangled       | 15
  deceased     | "The Deceased"     | :tangled       | 15
  river        | "The River"        | :byzantine     | 17
  committee    | "The Committee"    | :byzantine     | 17
  gander       | "The Second Goose" | :byzantine     | 19
  abolition    | "The Abolition"    | :byzantine     | 21
}

pub Case is Json

// This completes the words "The undersigned humbly begs".
pub table plea(case: Case) -> Str {
  :goose      => "to keep one (1) goose, for personal reasons"
  :window     => "to open a window on the second floor"
  :pencil     => "to be issued a pencil, with which to sign this petition"
  :puddle     => "to have a puddle reclassified as a pond"
  :bench      => "to move a bench four inches to the left"
  :tuesday    => "to be reimbursed for a wasted Tuesday"
  :echo       => "to have an unlicensed echo removed from the stairwell"
  :queue      => "to be told what the queue is for"
  :shade      => "to have a neighbor's shade returned to its own garden"
  :comma      => "to amend a comma in the Herring Act"
  :lighthouse => "to have the lighthouse moved nearer the sea"
  :deceased   => "to be declared alive, on the evidence enclosed"
  :river      => "to let the river go on flowing downhill"
  :committee  => "to release the committee of 1887, which is still sitting"
  :gander     => "to keep a second goose, as a witness for the first"
  :abolition  => "to abolish the practice of referring things to another ministry"
}

// That file has a paragraph for each case, with its name on the first line.
const archive: Str = embed "rulebooks.txt"
const rulebooks: List<Rulebook> = Case.all.map(read_rulebook)

fn read_rulebook(case: Case) -> Rulebook {
  paragraph = archive.split_text("\n\n").list()[Int(case)]
  text = paragraph.strip_prefix("{case.name}\n") else panic("the rulebooks are out of order")
  notation.parse(text) else panic("a rulebook is misspelled")
}

pub fn Case.rulebook(self) -> Rulebook { rulebooks[Int(self)] }
pub fn Case.number(self) -> Int { Int(self) + 1 }
