// The buttons that run the commands.
import icons { Icon }
import ./commands { Action }
import ./rules/hardware { Under }
import ./rules/survey { Row }
import ./sheet
import ./table

pub view RowButtons() {
  <div class="toolbar row-buttons screen-only">
    <button class="primary" on.click={commands.run(:add)}>
      <Icon name={icons.plus}/>{Action.add.label}
    </button>
    <IconButton action={:move_up}><Icon name={icons.arrow_up}/></IconButton>
    <IconButton action={:move_down}><Icon name={icons.arrow_down}/></IconButton>
    <IconButton action={:duplicate}><Icon name={icons.copy_plus}/></IconButton>
    <IconButton action={:remove}><Icon name={icons.trash}/></IconButton>
    if table.selected is some(row) { <UnderChoice row={row}/> }
    // The grid says this too, but under its last row, which may be out of sight.
    if table.cursor.editing?.problem is some(problem) {
      <span class="problem danger">{problem}</span>
    } else if table.cursor.news != "" {
      <span class="news">{table.cursor.news}</span>
    } else if table.selected is some(row) {
      if row.at >= sheet.current.stack.joint_count() {
        <span class="hint unused">"Nothing goes under this row."</span>
      } else {
        <span class="hint wide-only">{row.title()}</span>
      }
      <span class="hint wide-only end">"Pick a name or a blue figure, and type."</span>
    }
  </div>
}

// Chooses the hardware that's under the selected row.
view UnderChoice(row: Row) {
  stack = sheet.current.stack
  saved = stack.rows.get(row.at) else return
  standard = stack.hardware.set_for(:standard)?.name else "none"
  choices = [(Under.standard, "Standard ({standard})")]
    + stack.hardware.sets.map(set => (Under.named(set.id), "“{set.name}”"))
    + [(Under.bare, "None")]

  <label class="under">
    "Under row {row.at + 1}"
    <select
      aria-label="Under {row.title()}"
      value={
        choices.find_where(choice => choice.0 == saved.under) else panic("its set is the sheet's")
      }
      on.change={sheet.change(it => it.stack.choose_under(row.id, choices[value].0))}
    >
      for at, choice in choices key at { <option value={at}>{choice.1}</option> }
    </select>
  </label>
}

pub view HistoryButtons() {
  <IconButton action={:undo}><Icon name={icons.undo_2}/></IconButton>
  <IconButton action={:redo}><Icon name={icons.redo_2}/></IconButton>
}

view IconButton(action: Action, children: view()) {
  <button
    class="ghost icon"
    aria-label={action.label}
    data-tip={action.label}
    disabled={not commands.can_run(action)}
    on.click={commands.run(action)}
  >
    children()
  </button>
}
