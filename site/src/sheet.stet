// The sheet that's open, which is saved in the browser, and all that follows from it.
import storage
import extra/undo
import ./rules/assessment { Assessment }
import ./rules/examples { Example }
import ./rules/mooring { Mooring, read_mooring }
import ./rules/packing { packing_list }
import ./rules/shelf { Shelf, read_shelf }

var history = undo.History<Mooring>.new(max_steps: 200)

// Undo would erase another tab's work, so a change from there ends the history.
live saved = storage.slot(
  "mooring",
  Example.deep.mooring(),
  from_text: read_mooring,
  area: :unsent,
  on.outside_change: @history.clear(),
)

live shelf = storage.slot("replaced", Shelf {}, from_text: read_shelf, area: :unsent)

pub live current = @saved.value
pub live replaced = @shelf.value.sheets.filter(sheet => sheet != @current)
live assessed = Assessment(@current)
pub live results = @assessed.survey
pub live raised = @assessed.flags
pub live accepted = @assessed.accepted
pub live lots = packing_list(@current.stack.all_parts())
pub live sets_in_use = @current.stack.sets_in_use()
pub live can_stand = @results.can_stand()
pub live can_undo = @history.can_undo()
pub live can_redo = @history.can_redo()
pub live is_unreadable = @saved.is_unreadable

// Every change goes through here, as one step for Undo.
pub fn change(make_change: fn(edit Mooring)) {
  var changed = copy @current
  @history.change(edit changed, mooring => {
    make_change(edit mooring)
    mooring.tidy()
  })

  if changed != @current { @saved.set(changed) }
}

// Puts another sheet in this one's place, and keeps this one to be brought back.
pub fn replace_with(opened: Mooring) {
  leaving = copy @current
  @shelf.change(it => it.keep(leaving))
  change(mooring => mooring = copy opened)
}

pub fn step_back() {
  var earlier = copy @current
  if @history.undo(edit earlier) { @saved.set(earlier) }
}

pub fn step_forward() {
  var later = copy @current
  if @history.redo(edit later) { @saved.set(later) }
}
