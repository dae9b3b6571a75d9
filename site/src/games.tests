// The games that several tests play, in the words of the page's choices. Each has both sides'
// moves.
import ./bout { Papers }
import ./game { Game }
import ./ministries { Side }
import ./rulebook { Line }
import ./wording { move_text }

pub const goose_win: List<Str> = ["Forward to Tea", "Forward to Rain", "Forward to Ink"]

// Keys wins this one. Ink's moves are those that the Junior makes.
pub const file_2_win: List<Str> = [
  "Refer to Bells",
  "Settle, back to Forms",
  "Forward to Rain",
  "Forward to Bells",
  "Refer to Forms",
  "Settle, back to Bells",
  "Forward to Birds",
  "Forward to Keys",
]

// This is perfect play in the hardest case.
pub const abolition_win: List<Str> = [
  "Forward to Tea",
  "Refer to Haste",
  "Forward to Birds",
  "Refer to Bells",
  "Forward to Keys",
  "Refer to Bells",
  "Forward to Forms",
  "Refer to Rain",
  "Forward to Ink",
  "Refer to Forms",
  "Forward to Fog",
  "Refer to Bells",
  "Settle, back to Fog",
  "Forward to Rain",
  "Settle, back to Ink",
  "Forward to Tea",
  "Settle, back to Forms",
  "Settle, back to Keys",
  "Settle, back to Birds",
  "Settle, back to Tea",
  "Forward to Ink",
]

// These pile up eleven seals in The Abolition, which is as many as any case allows.
pub const abolition_pile: List<Str> = [
  "Forward to Tea",
  "Refer to Haste",
  "Refer to Tea",
  "Forward to Ink",
  "Refer to Forms",
  "Forward to Fog",
  "Refer to Bells",
  "Forward to Keys",
  "Refer to Birds",
  "Refer to Bells",
  "Refer to Rain",
  "Refer to Tea",
  "Forward to Rain",
  "Forward to Ink",
  "Refer to Rain",
  "Refer to Bells",
  "Forward to Forms",
  "Refer to Rain",
]

pub fn moves_of(side: Side, moves: [Str]) -> List<Text> {
  var own = List<Text>()
  for i in (if side == :ink { 0 } else { 1 })..moves.size by 2 { own.push(moves[i]) }
  own
}

// These moves as a save has them.
pub fn lines_of(papers: Papers, moves: [Str]) -> List<Line> {
  var game = Game(papers.rulebook())
  for words in moves {
    move = game.choices().first_where(choice => move_text(choice) == words)
      else panic("the test made an illegal move")
    _ = game.play(move.line)
  }

  game.lines()
}

// In The Goose, this is the usual first move. The other wins from Tea or from Rain.
pub const to_tea: Line = 1
pub const to_ink: Line = 0
