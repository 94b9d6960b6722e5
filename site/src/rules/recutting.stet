// Recuts one instrument's line to its desired depth. Recut all is in spacing.stet.
import ./acceptance { Caution }
import ./cutting { Cut, Request, request_for }
import ./mooring { Mooring }
import ./parts { Part }
import ./rigging { one_row_changes }
import ./stack { SavedRow }
import ./statics { stand }
import ./survey { Survey }

// Returns the cut that an instrument needs, or none if it has no desired depth or no line below it.
pub fn cut_needed(mooring: Mooring, instrument: Size) -> Cut? {
  require instrument < mooring.stack.rows.size
  claim if mooring.stack.rows[instrument].desired is some(desired)
      and mooring.stack.line_for(instrument) is some(line) {
    result is some(cut) and request_of(mooring, instrument, line).is_answer(cut, desired)
  } else {
    result is none
  }

  desired = try mooring.stack.rows[instrument].desired
  line = try mooring.stack.line_for(instrument)
  request_of(mooring, instrument, line).cut_for(desired)
}

fn request_of(mooring: Mooring, instrument: Size, line: Size) -> Request {
  require instrument < line < mooring.stack.rows.size

  request_for(mooring.stack.rigging(), mooring.water_depth, instrument, line)
}

// Makes that cut, if the depth is in reach.
pub fn recut(edit mooring: Mooring, instrument: Size) {
  require instrument < mooring.stack.rows.size

  // Nothing changes but the length of the instrument's own line.
  claim identical(mooring, Mooring { ..old mooring, stack: mooring.stack })
  claim mooring.stack.rows.size == old mooring.stack.rows.size
    and mooring.stack.hardware == old mooring.stack.hardware
  claim every at, before in old mooring.stack.rows {
    if at == (old mooring.stack).line_for(instrument) {
      differ_only_in_length(before, mooring.stack.rows[at])
    } else {
      mooring.stack.rows[at] == before
    }
  }

  // That line gets the cut that's needed, and the instrument then stands where the search put it.
  claim if cut_needed(old mooring, instrument) is some(:length(length)) {
    (old mooring.stack).line_for(instrument) is some(line)
      and mooring.stack.rows[line].part.length == length
      and if request_of(old mooring, instrument, line).depth_with(length) returns depth {
        index = mooring.stack.rigging().starts[instrument]
        stand(mooring.stack.all_parts(), mooring.water_depth)[index].depth() == depth
      }
  } else {
    mooring.stack == old mooring.stack
  }

  line = mooring.stack.line_for(instrument) else return
  some(:length(length)) = cut_needed(mooring, instrument) else return
  row = copy mooring.stack.rows[line]
  mooring.stack.set_part(row.id, Part { ..row.part, length })
  spec was = old mooring.stack
  spec now = mooring.stack
  prove now.joint_count() == was.joint_count()
  prove identical(now.sets_in_use(), was.sets_in_use())
  prove identical(now.joints(), was.joints())
  proof one_row_changes(was.parts(), now.parts(), now.joints(), line)
  prove identical(now.all_parts(), request_of(old mooring, instrument, line).parts_with(length))
}

pub spec fn differ_only_in_length(before: SavedRow, after: SavedRow) -> Bool {
  after == SavedRow { ..before, part: Part { ..before.part, length: after.part.length } }
}

// What's accepted changes no tension, depth or verdict on a break, and no instrument's cut.
pub proof fn acceptances_change_no_answer(mooring: Mooring, accepted: List<Caution>) {
  spec other = Mooring { ..mooring, accepted }
  claim identical(Survey(other), Survey(mooring))
  claim every at in 0..mooring.stack.rows.size { cut_needed(other, at) == cut_needed(mooring, at) }
}
