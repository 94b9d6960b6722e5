// The packing list. Two parts are identical if their kind, their name and all their figures match.
import json { Json }
import ./parts { Part }

pub data Lot { part: Part, count: Int }

pub Lot is Json

// Returns the lots by kind, and then in the order that their parts first come in the stack.
pub fn packing_list(parts: [Part]) -> List<Lot> {
  // Nothing is left on the dock, nothing extra is packed, and no part is on two lines.
  claim every part in parts {
    any lot in result { lot.part == part }
  }

  claim every lot in result {
    lot.count >= 1 and lot.count == parts.count(it => it == lot.part)
  }

  claim every later in 0..result.size {
    every earlier in 0..later { result[earlier].part != result[later].part }
  }

  claim result.sum(lot => lot.count) == parts.size

  var lots = List<Lot>()
  for part in parts {
    if lots.find_where(lot => lot.part == part) is some(found) {
      lots[found].count += 1
    } else {
      lots.push(Lot { part, count: 1 })
    }
  }

  // The prover needs this before the sort.
  prove every lot in lots {
    lot.count >= 1 and lot.count == parts.count(it => it == lot.part)
  }

  lots.sorted_by(lot => Int(lot.part.kind))
}
