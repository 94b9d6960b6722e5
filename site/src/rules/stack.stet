// The rows of the table, from the top down, and the hardware that joins them.
import json { Json }
import ./hardware { Hardware, HardwareSet, Piece, Under }
import ./parts { Part }
import ./quantities { Length }
import ./rigging { Rigging }
import ./safety { base_of }

// A row as the sheet keeps it. An instrument may have a desired depth, and the id of the line that
// was chosen to be cut for it.
pub data SavedRow {
  key id: Int,
  part: Part,
  desired: Length? = none,
  line_id: Int? = none,
  under: Under = :standard,
}

pub SavedRow is Json

// No id is ever used twice, so a chosen line can't be mistaken for another.
pub type Stack {
  pub readonly rows: List<SavedRow> = [],
  pub readonly hardware: Hardware = Hardware(),
  next_id: Int = 1,
}
  claim every row in @rows { row.id < @next_id }
  claim every row in @rows { @hardware.offers(row.under) }
  // allow(slow-guard): A mooring has a few hundred parts at most.
  claim every later in 0..@rows.size {
    every earlier in 0..later { @rows[earlier].id != @rows[later].id }
  }

// Saved sheets have always called the rows "entries".
pub Stack is Json { rows as "entries" }

pub fn Stack.new(parts: [Part]) -> Stack {
  claim result.rows.map(row => row.part) == parts
  claim every row in result.rows { row == SavedRow { id: row.id, part: row.part } }
  claim result.hardware == Hardware()

  var stack = Stack {}
  for part in parts { _ = stack.insert(stack.rows.size, part) }

  stack
}

pub fn Stack.parts(self) -> List<Part> {
  claim result.size == @rows.size and every at, part in result { part == @rows[at].part }

  @rows.map(row => row.part)
}

pub fn Stack.position(self, id: Int) -> Size? {
  claim if result is some(at) { at < @rows.size }
  claim every at, row in @rows { (result == at) == (row.id == id) }

  @rows.find_where(row => row.id == id)
}

// Returns the new row's id.
pub fn Stack.insert(edit self, at: Size, part: Part) -> Int {
  require at <= @rows.size
  claim @rows == (old @rows)[..at] + [SavedRow { id: result, part }] + (old @rows)[at..]
  claim result == old @next_id and @next_id > result and @hardware == old @hardware

  @rows.insert(at, SavedRow { id: @next_id, part })
  @next_id += 1
  @next_id - 1
}

// Every row but this one, in order.
spec fn others(rows: [SavedRow], id: Int) -> [SavedRow] { rows.filter(row => row.id != id) }

// The changes from here on do nothing if the row has gone, as it may have in another tab.
pub fn Stack.remove(edit self, id: Int) {
  claim @rows == others(old @rows, id)
  claim @next_id == old @next_id and @hardware == old @hardware

  if @position(id) is some(at) { _ = @rows.remove(at) }
}

pub fn Stack.move(edit self, id: Int, to: Int) {
  claim if (old self).position(id) is some(from) and 0 <= to < @rows.size {
    @rows[to] == (old @rows)[from]
  } else {
    @rows == old @rows
  }

  claim @rows.size == old @rows.size and others(@rows, id) == others(old @rows, id)
  claim @next_id == old @next_id and @hardware == old @hardware

  from = @position(id) else return
  if not 0 <= to < @rows.size { return }
  row = @rows.remove(from)
  spec rest = @rows
  prove rest == others(old @rows, id)
  @rows.insert(to, row)
  prove every other in rest { other.id != id }
  prove @rows == rest[..to] + [(old @rows)[from]] + rest[to..]
  prove others(@rows, id) == rest
}

pub fn Stack.set_part(edit self, id: Int, part: Part) {
  claim @rows == (old @rows).map(it => if it.id == id { SavedRow { ..it, part } } else { it })
  claim @next_id == old @next_id and @hardware == old @hardware

  if @position(id) is some(at) { @rows[at].part = part }
}

pub fn Stack.set_desired(edit self, id: Int, desired: Length?) {
  claim @rows == (old @rows).map(it => if it.id == id { SavedRow { ..it, desired } } else { it })
  claim @next_id == old @next_id and @hardware == old @hardware

  if @position(id) is some(at) { @rows[at].desired = desired }
}

pub fn Stack.choose_line(edit self, id: Int, line_id: Int) {
  claim @rows == (old @rows).map(it => if it.id == id { SavedRow { ..it, line_id } } else { it })
  claim @next_id == old @next_id and @hardware == old @hardware

  if @position(id) is some(at) { @rows[at].line_id = line_id }
}

pub fn Stack.choose_under(edit self, id: Int, under: Under) {
  claim @rows == (old @rows).map(it => if it.id == id and @hardware.offers(under) {
    SavedRow { ..it, under }
  } else {
    it
  })

  claim @next_id == old @next_id and @hardware == old @hardware

  if @hardware.offers(under) and @position(id) is some(at) { @rows[at].under = under }
}

// No change to the hardware cuts a line, or touches a row in any other way.
pub fn Stack.put_set(edit self, set: HardwareSet) {
  claim @rows == old @rows and @next_id == old @next_id
  claim @hardware.find(set.id) == set

  @hardware.put(set)
}

pub fn Stack.set_standard(edit self, standard: Int?) {
  claim @rows == old @rows and @next_id == old @next_id

  @hardware.set_standard(standard)
}

// The rows that chose it go back to Standard.
pub fn Stack.delete_set(edit self, id: Int) {
  claim @rows == (old @rows).map(it => if it.under == :named(id) {
    SavedRow { ..it, under: :standard }
  } else {
    it
  })

  claim @next_id == old @next_id and @hardware.find(id) is none

  for edit row in @rows {
    if row.under == :named(id) { row.under = :standard }
  }

  @hardware.remove(id)
}

// How many rows, from the top, can have hardware under them. None goes under the last row, or
// between the anchors at the foot.
pub fn Stack.joint_count(self) -> Size {
  claim result <= max(@rows.size - 1, 0)
  claim every at in 0..@rows.size {
    (at < result)
      == (at + 1 < @rows.size and any below in at..@rows.size { @rows[below].part.kind != :anchor })
  }

  min(base_of(@parts()), max(@rows.size - 1, 0))
}

// Returns the set that's under each row.
pub fn Stack.sets_in_use(self) -> List<HardwareSet?> {
  claim result.size == @rows.size
  claim every at, set in result {
    set == if at < @joint_count() { @hardware.set_for(@rows[at].under) } else { none }
  }

  joints = @joint_count()
  List.filled_by(@rows.size, at => if at < joints {
    @hardware.set_for(@rows[at].under)
  } else {
    none
  })
}

// Counts the joints that have another set or other pieces than before a change to the hardware.
pub fn Stack.joints_changed_since(self, before: Stack) -> Int {
  require before.rows.size == @rows.size

  (earlier, later) = (before.sets_in_use(), @sets_in_use())
  var changed = 0
  for at, set in later {
    if set?.id != earlier[at]?.id or set?.pieces != earlier[at]?.pieces { changed += 1 }
  }

  changed
}

// Returns the pieces that are under each row.
pub fn Stack.joints(self) -> List<List<Piece>> {
  claim result.size == @rows.size
  claim every at, pieces in result {
    if @sets_in_use()[at] is some(set) { pieces == set.pieces } else { pieces.is_empty() }
  }

  @sets_in_use().map(set => if set is some(found) { found.pieces } else { List<Piece>() })
}

pub fn Stack.rigging(self) -> Rigging { Rigging(@parts(), @joints()) }

// The rows' parts and every piece of hardware, from the top down.
pub fn Stack.all_parts(self) -> List<Part> {
  claim result.size == @rows.size + @joints().sum(pieces => pieces.size)
  claim every at, start in @rigging().starts {
    result.get(start) == @rows[at].part
      and every below, piece in @joints()[at] { result.get(start + 1 + below) == piece }
  }

  @rigging().parts
}

pub fn Stack.tidy_names(edit self) {
  claim @rows.size == old @rows.size and @next_id == old @next_id
  claim every at, before in old @rows {
    @rows[at] == SavedRow { ..before, part: before.part.tidied() }
  }

  for edit row in @rows { row.part = row.part.tidied() }

  @hardware.tidy_names()
}

// The mooring stands on the seabed, so only the lines below a part can set its depth.
pub fn Stack.lines_below(self, above: Size) -> List<Size> {
  claim every at in result { above < at < @rows.size and @rows[at].part.kind.is_line }

  claim every at in above + 1..@rows.size {
    if @rows[at].part.kind.is_line { result.has(at) }
  }

  claim every later in 0..result.size {
    every earlier in 0..later { result[earlier] < result[later] }
  }

  var lines = List<Size>()
  for at, row in @rows {
    if at > above and row.part.kind.is_line { lines.push(at) }
  }

  lines
}

// Returns the line to cut for an instrument. That's the chosen one, for as long as it's below the
// instrument, or else the nearest rope, or else the nearest chain.
pub fn Stack.line_for(self, instrument: Size) -> Size? {
  require instrument < @rows.size
  claim if result is some(at) { instrument < at < @rows.size and @rows[at].part.kind.is_line }

  // No line below the instrument has a better claim to be cut, or as good a one and is nearer.
  claim every other in instrument + 1..@rows.size {
    if @rows[other].part.kind.is_line {
      result is some(at) and (@rank(instrument, at), at) <= (@rank(instrument, other), other)
    }
  }

  lines = @lines_below(instrument)
  chosen = @rows[instrument].line_id
  if lines.first_where(at => @rows[at].id == chosen) is some(at) { return at }
  if lines.first_where(at => @rows[at].part.kind == :rope) is some(at) { return at }
  lines.first()
}

spec fn Stack.rank(self, instrument: Int, line: Int) -> Int {
  if @rows[line].id == @rows[instrument].line_id { return 1 }
  if @rows[line].part.kind == :rope { 2 } else { 3 }
}
