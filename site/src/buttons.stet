// The buttons that run the commands.
import icons { Icon }
import ./commands { Action }
import ./table

pub view RowButtons() {
  <div class="toolbar row-buttons screen-only">
    <button class="primary" on.click={commands.run(:add)}>
      <Icon name={icons.plus}/>{Action.add.label}
    </button>
    <IconButton action={:move_up}><Icon name={icons.arrow_up}/></IconButton>
    <IconButton action={:move_down}><Icon name={icons.arrow_down}/></IconButton>
    <IconButton action={:duplicate}><Icon name={icons.copy_plus}/></IconButton>
    <IconButton action={:remove}><Icon name={icons.trash}/></IconButton>
    // The grid says this too, but under its last row, which may be out of sight.
    if table.cursor.editing?.problem is some(problem) {
      <span class="problem danger">{problem}</span>
    } else if table.cursor.news != "" {
      <span class="news">{table.cursor.news}</span>
    } else if table.selected is some(row) {
      <span class="hint wide-only">{row.title()}</span>
      <span class="hint wide-only end">"Pick a name or a blue figure, and type."</span>
    }
  </div>
}

pub view HistoryButtons() {
  <IconButton action={:undo}><Icon name={icons.undo_2}/></IconButton>
  <IconButton action={:redo}><Icon name={icons.redo_2}/></IconButton>
}

view IconButton(action: Action, children: view()) {
  <button
    class="ghost icon"
    aria-label={action.label}
    data-tip={action.label}
    disabled={not commands.can_run(action)}
    on.click={commands.run(action)}
  >
    children()
  </button>
}
