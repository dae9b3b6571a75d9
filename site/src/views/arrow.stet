// An arc over the rooftops, which shows where a move takes the petition.
import ../game { Move }
import ../ministries { Ministry }

// Where the token rests on a ministry's roof, on a board that's 300 units each way.
fn perch(ministry: Ministry) -> (Int, Int) {
  (ministry.column() * 100 + 83, ministry.row() * 100 + 16)
}

fn arc(from: Ministry, to: Ministry) -> Text {
  ((x1, y1), (x2, y2)) = (perch(from), perch(to))

  // It bows up and to the right, into the gaps between the buildings.
  bow_x = (x1 + x2) / 2 + min((y2 - y1).abs(), 36)
  bow_y = (y1 + y2) / 2 - min((x2 - x1).abs(), 30)
  "M{x1} {y1}Q{bow_x} {bow_y} {x2} {y2}"
}

pub view Arrow(move: Move) {
  <svg
    class="arrow by-{move.side().name}"
    viewBox="0 0 300 300"
    preserveAspectRatio="none"
    aria-hidden="true"
  >
    (x, y) = perch(move.after.at)
    <path class="shadow" d={arc(move.before.at, move.after.at)}/>
    <path class="dashes" d={arc(move.before.at, move.after.at)}/>
    <rect x={x - 8} y={y - 10} width="16" height="20" rx="1.5"/>
  </svg>
}
