import widgets/shortcuts
import widgets/tooltips
import ./buttons { HistoryButtons, RowButtons }
import ./commands
import ./picker { Picker }
import ./drawing { Drawing }
import ./sheet
import ./stack_table { StackTable }
import ./summary { Flags, Site, Totals }

view Page() {
  var listener = shortcuts.Listener()

  <div
    class="app"
    on.keydown={
      if @listener.press(event, commands.with_keys) is some(action) { commands.run(action) }
    }
  >
    <header class="bar">
      <h1><img src="/icon.svg" alt=""/>"Mooring Stack Sheet"</h1>
      <HistoryButtons/>
    </header>
    <main>
      <aside><Drawing/></aside>
      <div class="work">
        if sheet.is_unreadable {
          <p class="alert warning">
            "The sheet that was saved here can't be read, so this is an example."
          </p>
        }
        <Site/>
        <Totals/>
        <Flags/>
        <RowButtons/>
        <StackTable/>
      </div>
    </main>
    if commands.is_adding { <Picker/> }
    <tooltips.Tooltips/>
  </div>
}
