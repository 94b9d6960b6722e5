// The mooring as it's put together, with each joint's hardware strung between its rows. All that's
// worked out is worked out on this, so a piece counts just as it would if it were typed as a row.
import ./hardware { Piece }
import ./parts { Part }

// Where a part belongs in the table. A row itself is piece 0, and its hardware counts from 1.
pub data Spot { row: Size, piece: Size }

pub data Rigging {
  parts: List<Part>,
  spots: List<Spot>,   // Of each of those parts.
  starts: List<Size>,  // Where each row is among them.
}

// `joints` has the pieces under each row.
pub fn Rigging.new(rows: [Part], joints: [List<Piece>]) -> Rigging {
  require joints.size == rows.size

  var parts = List<Part>(), spots = List<Spot>(), starts = List<Size>()
  for row, part in rows {
    starts.push(parts.size)
    parts.push(part)
    spots.push(Spot { row, piece: 0 })
    for at, piece in joints[row] {
      parts.push(piece)
      spots.push(Spot { row, piece: at + 1 })
    }
  }

  Rigging { parts, spots, starts }
}
