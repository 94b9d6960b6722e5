// The tab with the sets of hardware, and the choice of the standard one.
import fields
import icons { Icon }
import extra/data_table { column }
import widgets/toasts
import ./rules/figures { describe }
import ./rules/hardware { HardwareSet }
import ./rules/stack { Stack }
import ./set_editor { SetEditor }
import ./sheet

data Line { id: Int, name: Text }

Line is fields.Fields

type Editing = adding | changing(HardwareSet)

var editing: Editing? = none

// Makes a change to the hardware, and says how many joints it reached.
pub fn change_joints(news: Str, make_change: fn(edit Stack)) {
  before = copy sheet.current.stack
  sheet.change(mooring => make_change(edit mooring.stack))
  changed = sheet.current.stack.joints_changed_since(before)
  toasts.show("{news} {changed.with_noun("joint", "joints")} changed.")
}

fn choose_standard(take set: HardwareSet?) {
  news = if set is some(chosen) {
    "“{chosen.name}” is the standard."
  } else {
    "There's no standard."
  }

  change_joints(news, stack => stack.set_standard(set?.id))
}

fn delete(set: HardwareSet) {
  change_joints("Deleted “{set.name}”.", stack => stack.delete_set(set.id))
}

pub view Sets() {
  live columns = [
    column("name", "Set", sortable: false, width: 220, cell_class: "wrap"),
    column("pieces", "Pieces, from the top down", cell_class: "wrap", has_data: false),
    column("joints", "Joints", width: 70, numeric: true, has_data: false),
    column("buttons", "Change", width: 110, has_data: false),
  ]
  live hardware = sheet.current.stack.hardware
  live lines = @hardware.sets.map(set => Line { id: set.id, name: set.name })
  live listed = data_table.table(@lines, line => "{line.id}", @columns, is_paged: false)

  <div class="toolbar">
    <label class="standard">
      "Standard"
      <select
        aria-label="Standard set"
        value={
          @hardware.sets.find_where(set => set.id == @hardware.standard) else @hardware.sets.size
        }
        on.change={choose_standard(@hardware.sets.get(value))}
      >
        for at, set in @hardware.sets key at { <option value={at}>"“{set.name}”"</option> }
        <option value={@hardware.sets.size}>"None"</option>
      </select>
    </label>
    <p class="hint screen-only">
      "It goes at every joint, unless the row above chooses otherwise in Parts. "
      "Changing hardware recuts nothing."
    </p>
    <button class="primary screen-only" on.click={@editing = Editing.adding}>
      <Icon name={icons.plus}/>"Add a set"
    </button>
  </div>
  <data_table.Table
    table={@listed}
    label="Sets of hardware"
    empty="There are no sets. Add one to put shackles and links at the joints."
    class="figures sets"
  >
    view cell(line, field) {
      if @hardware.find(line.id) is some(set) { <Cell set={set} field={field}/> }
    }
  </data_table.Table>
  if @editing is some(editing) {
    original: HardwareSet? = if editing is :changing(set) { set } else { none }
    <SetEditor key={original?.id} original={original} on.close={@editing = none}/>
  }
}

view Cell(set: HardwareSet, field: Str) {
  match field {
    "name" => <span>
      <strong class="name">{set.name}</strong>
      if sheet.current.stack.hardware.standard == set.id {
        " " <span class="badge primary">"Standard"</span>
      }
    </span>
    "pieces" => <ol>
      for at, piece in set.pieces key at {
        <li>"{piece.name} "<small>{describe(piece)}</small></li>
      }
    </ol>
    "joints" => <span class="count">"{sheet.sets_in_use.count(used => used?.id == set.id)}"</span>
    else => <span class="buttons screen-only">
      <button
        class="ghost icon"
        aria-label="Edit {set.name}"
        data-tip="Edit"
        on.click={@editing = Editing.changing(set)}
      >
        <Icon name={icons.pencil}/>
      </button>
      <button
        class="ghost icon"
        aria-label="Delete {set.name}"
        data-tip="Delete"
        on.click={delete(set)}
      >
        <Icon name={icons.trash}/>
      </button>
    </span>
  }
}
