// The sheet that's open, which is saved in the browser, and all that follows from it.
import storage
import extra/undo
import ./rules/assessment { Assessment }
import ./rules/examples { Example }
import ./rules/mooring { Mooring, read_mooring }
import ./rules/packing { packing_list }
import ./rules/replaced_sheets { ReplacedSheets, read_replaced_sheets }

// How the open sheet came to be open. A step of the history that changes this changed sheets.
data Opening { number: Int = 0, was_brought_back: Bool = false }
data Version { mooring: Mooring, opening: Opening }

var opening = Opening {}
var history = undo.History<Version>.new(max_steps: 200)

// Undo would erase another tab's work, so a change from there ends the history.
live saved = storage.slot(
  "mooring",
  Example.deep.mooring(),
  from_text: read_mooring,
  area: :unsent,
  on.outside_change: @history.clear(),
)

live saved_replaced =
  storage.slot("replaced", ReplacedSheets {}, from_text: read_replaced_sheets, area: :unsent)

pub live current = @saved.value

// An earlier version of the page left the open sheet among the replaced ones.
pub live replaced = @saved_replaced.value.sheets.filter(sheet => sheet != @current)

live assessed = Assessment(@current)
pub live results = @assessed.survey
pub live raised = @assessed.flags
pub live accepted = @assessed.accepted
pub live lots = packing_list(@current.stack.all_parts())
pub live sets_in_use = @current.stack.sets_in_use()
pub live can_stand = @results.can_stand()
pub live can_undo = @history.can_undo()
pub live can_redo = @history.can_redo()
pub live is_unreadable = @saved.is_unreadable

fn version() -> Version { Version { mooring: @current, opening: @opening } }

fn go_to(next: Version) {
  @opening = next.opening
  @saved.set(next.mooring)
}

// Every change to the open sheet goes through here, as one step for Undo.
pub fn change(make_change: fn(edit Mooring)) {
  var changed = version()
  @history.change(edit changed, it => {
    make_change(edit it.mooring)
    it.mooring.reconcile()
  })

  if changed.mooring != @current { go_to(changed) }
}

// Puts another sheet in this one's place, and keeps this one to be brought back.
pub fn replace_with(opened: Mooring) {
  opening_now = Opening { number: @opening.number + 1, was_brought_back: @replaced.has(opened) }
  @history.record(version())
  exchange_for(opened)
  go_to(Version { mooring: opened, opening: opening_now })
}

fn exchange_for(opened: Mooring) {
  leaving = copy @current
  @saved_replaced.change(it => it.exchange(opened, leaving))
}

pub fn step_back() {
  var earlier = version()
  if not @history.undo(edit earlier) { return }
  if earlier.opening != @opening {
    // A file or an example can be opened again, so undoing that takes up no room on the list.
    if @opening.was_brought_back {
      exchange_for(earlier.mooring)
    } else {
      @saved_replaced.change(it => it.take_out(earlier.mooring))
    }
  }

  go_to(earlier)
}

pub fn step_forward() {
  var later = version()
  if not @history.redo(edit later) { return }
  if later.opening != @opening { exchange_for(later.mooring) }
  go_to(later)
}
