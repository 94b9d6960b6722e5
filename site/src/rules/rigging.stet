// The mooring as it's put together, with each joint's hardware strung between its rows. All that's
// worked out is worked out on this, so a piece counts just as it would if it were typed as a row.
import ./hardware { Piece }
import ./parts { Part }

// Where a part belongs in the table. A row itself is piece 0, and its hardware counts from 1.
pub data Spot { row: Size, piece: Size }

pub data Rigging {
  parts: List<Part>,
  spots: List<Spot>,   // Of each of those parts.
  starts: List<Size>,  // Where each row is among them.
}

// `joints` has the pieces under each row.
pub fn Rigging.new(rows: [Part], joints: [List<Piece>]) -> Rigging {
  require joints.size == rows.size

  // Each row is followed by its own pieces, in order, and there's nothing else.
  claim result.parts.size == start_of(joints, rows.size) and result.spots.size == result.parts.size
  claim every index, spot in result.spots { is_at(rows, joints, spot, index, result.parts[index]) }
  claim are_listed(result.spots, joints, rows.size)
  claim result.starts.size == rows.size
  claim every row, index in result.starts {
    index == start_of(joints, row) and result.spots.get(index) == Spot { row, piece: 0 }
  }

  claim every index, spot in result.spots { hangs_from(result.parts, index - spot.piece, index) }

  var parts = List<Part>(), spots = List<Spot>(), starts = List<Size>()
  for row, part in rows {
    invariant parts.size == start_of(joints, row)
      and spots.size == parts.size
      and starts.size == row
    invariant every index, spot in spots { is_at(rows, joints, spot, index, parts[index]) }

    starts.push(parts.size)
    parts.push(part)
    spots.push(Spot { row, piece: 0 })
    for at, piece in joints[row] {
      invariant parts.size == start_of(joints, row) + 1 + at and spots.size == parts.size

      parts.push(piece)
      spots.push(Spot { row, piece: at + 1 })
    }
  }

  Rigging { parts, spots, starts }
}

// How many rows and pieces there are above a row.
spec fn start_of(joints: [List<Piece>], row: Int) -> Int {
  row + joints[..row].sum(pieces => pieces.size)
}

spec fn is_at(rows: [Part], joints: [List<Piece>], spot: Spot, index: Int, part: Part) -> Bool {
  spot.row < rows.size
    and spot.piece <= joints[spot.row].size
    and index == start_of(joints, spot.row) + spot.piece
    and part == if spot.piece == 0 { rows[spot.row] } else { joints[spot.row][spot.piece - 1] }
}

// Each of the first so many rows is in its place, and so is each of their pieces.
spec fn are_listed(spots: [Spot], joints: [List<Piece>], count: Int) -> Bool {
  every row in 0..count {
    every piece in 0..=joints[row].size {
      spots.get(start_of(joints, row) + piece) == Spot { row, piece }
    }
  }
}

// Under the first of these two parts, down to the second, there are only fittings that don't float.
pub spec fn hangs_from(parts: [Part], row: Int, piece: Int) -> Bool {
  0 <= row <= piece < parts.size and every index in row + 1..=piece {
    parts[index].kind == :fitting and parts[index].weight >= 0
  }
}

// A change to one row moves nothing else.
pub proof fn one_row_changes(before: [Part], after: [Part], joints: [List<Piece>], changed: Size) {
  require changed < before.size and after.size == before.size and joints.size == before.size
  require every row, part in before { row == changed or after[row] == part }

  spec was = Rigging(before, joints)
  spec now = Rigging(after, joints)
  claim now.starts == was.starts and now.parts.size == was.parts.size
  claim every index, part in was.parts {
    now.parts[index] == if index == was.starts[changed] { after[changed] } else { part }
  }
}
