// A set of hardware as it's being typed, which is only kept once all of it can be read.
import ./figures { plain }
import ./hardware { Hardware, HardwareSet, Piece, Pieces }
import ./parts { Part, tidied_name }
import ./quantities {
  length_range, read_length, read_sinking_weight, read_strength, sinking_weight_range,
  strength_range,
}

pub data PieceDraft { name: Text, length: Text, weight: Text, strength: Text }

pub fn PieceDraft.new(part: Part) -> PieceDraft {
  PieceDraft {
    name: part.name,
    length: plain(part.length),
    weight: plain(part.weight),
    strength: "{part.strength}",
  }
}

pub data SetDraft { id: Int, name: Text, pieces: List<PieceDraft> }

pub data Mistake { reason: Text }

fn PieceDraft.read(self, number: Int) -> Piece {
  name = tidied_name(@name)
  if name.is_empty() {
    fail Mistake { reason: "Piece {number}'s name can't be blank." }
  }

  length = read_length(@length)
    else fail Mistake { reason: "Piece {number}'s length must be {length_range}." }

  weight = read_sinking_weight(@weight)
    else fail Mistake { reason: "Piece {number}'s weight must be {sinking_weight_range}." }

  strength = read_strength(@strength)
    else fail Mistake { reason: "Piece {number}'s breaking load must be {strength_range}." }

  Part { kind: :fitting, name, length, weight, strength }
}

pub fn SetDraft.read(self, hardware: Hardware) -> HardwareSet {
  claim if succeeds { result.id == @id and not hardware.clashes_with(result) }

  name = tidied_name(@name)
  if name.is_blank() { fail Mistake { reason: "The set's name can't be blank." } }
  var read = List<Piece>()
  for at, piece in @pieces { read.push(piece.read(at + 1)) }

  pieces = Pieces.of(read) else fail Mistake { reason: "A set has one to six pieces." }
  set = HardwareSet { id: @id, name, pieces }
  if hardware.clashes_with(set) {
    fail Mistake { reason: "Another set is already called “{name}”." }
  }

  set
}
