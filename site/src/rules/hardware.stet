// The sets of shackles and links that join a mooring's parts.
import json { Json }
import ./parts { Part, tidied_name }

pub const max_pieces = 6

// No piece floats, so the worst break in a joint is the one that leaves it all on the lower
// section.
pub type Piece = Part
  where it.kind == :fitting and it.weight >= 0, "must be a fitting that doesn't float"

pub type Pieces = List<Piece> where 1 <= it.size <= max_pieces, "must be one to six fittings"

pub data HardwareSet { key id: Int, name: Text, pieces: Pieces } where not name.is_blank()

pub HardwareSet is Json

// What a row chooses to have under it.
pub type Under = standard | named(id: Int) | bare

pub Under is Json

// This is the catalog's. It's written out because saved sheets depend on it, and the catalog may
// change.
const usual_shackle = Part {
  kind: :fitting,
  name: "Shackle, 16 mm",
  length: 0.07,
  weight: 0.6,
  strength: 16_000,
}

const first_set = HardwareSet {
  id: 1,
  name: "Shackle, link, shackle",
  pieces: [
    usual_shackle,
    Part { kind: :fitting, name: "Pear link", length: 0.1, weight: 0.5, strength: 12_000 },
    usual_shackle,
  ],
}

// The defaults are what every sheet starts with, even one that was saved before there were sets.
pub type Hardware {
  pub readonly sets: List<HardwareSet> = [first_set],
  pub readonly standard: Int? = none,
  pub readonly next_id: Int = 2,
}
  claim every set in @sets { set.id < @next_id }
  claim if @standard is some(id) { @sets.any(set => set.id == id) }
  // allow(slow-guard): A sheet has a handful of sets.
  claim every later in 0..@sets.size {
    every earlier in 0..later {
      @sets[earlier].id != @sets[later].id and @sets[earlier].name != @sets[later].name
    }
  }

pub Hardware is Json

pub fn Hardware.new() -> Hardware { Hardware {} }

pub fn Hardware.find(self, id: Int) -> HardwareSet? {
  claim (result is none) == not @offers(:named(id))
  claim every set in @sets { (result == set) == (set.id == id) }
  claim if result is some(set) { @sets.has(set) }

  @sets.first_where(set => set.id == id)
}

pub fn Hardware.offers(self, under: Under) -> Bool {
  if under is :named(id) { @sets.any(set => set.id == id) } else { true }
}

pub fn Hardware.set_for(self, under: Under) -> HardwareSet? {
  claim every set in @sets {
    (result == set) == (under == :named(set.id) or (under == :standard and @standard == set.id))
  }

  claim if result is some(set) { @sets.has(set) }

  match under {
    :standard => @find(try @standard)
    :named(id) => @find(id)
    :bare => none
  }
}

// Whether another set has this one's name.
pub fn Hardware.clashes_with(self, set: HardwareSet) -> Bool {
  @sets.any(other => other.id != set.id and tidied_name(other.name) == tidied_name(set.name))
}

// Replaces the set that has this one's id. A new set has the next id, and goes last.
pub fn Hardware.put(edit self, set: HardwareSet) {
  require not @clashes_with(set) and (set.id == @next_id or @offers(:named(set.id)))
  claim @standard == old @standard
  claim if set.id == old @next_id {
    @sets == old @sets + [set]
  } else {
    @sets == (old @sets).map(it => if it.id == set.id { set } else { it })
  }

  if @sets.find_where(it => it.id == set.id) is some(at) {
    @sets[at] = set
  } else {
    @sets.push(set)
    @next_id += 1
  }
}

pub fn Hardware.remove(edit self, id: Int) {
  claim @sets == (old @sets).filter(set => set.id != id)
  claim @standard == if old @standard == id { none } else { old @standard }

  if @standard == id { @standard = none }
  @sets.retain(set => set.id != id)
}

// This does nothing if the set has gone, as it may have in another tab.
pub fn Hardware.set_standard(edit self, standard: Int?) {
  claim @sets == old @sets
  claim @standard
    == if standard is some(id) and not @offers(:named(id)) { old @standard } else { standard }

  if standard is some(id) and not @offers(:named(id)) { return }
  @standard = standard
}

pub fn Hardware.tidy_names(edit self) {
  claim @sets.size == old @sets.size and @standard == old @standard
  claim every at, before in old @sets {
    @sets[at].id == before.id
      and @sets[at].name == before.name
      and @sets[at].pieces == before.pieces.map(piece => piece.tidied())
  }

  for edit set in @sets {
    for edit piece in set.pieces { piece = piece.tidied() }
  }
}
