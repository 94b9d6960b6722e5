import browser
import widgets/shortcuts
import widgets/tabs
import widgets/toasts
import widgets/tooltips
import ./accepting { AcceptedOnPaper }
import ./banner { Banner }
import ./breaks { Breaks }
import ./buttons { HistoryButtons, RowButtons }
import ./checklist { Checklist }
import ./commands
import ./depths { Depths }
import ./documents { DocumentButtons }
import ./drawing { Drawing }
import ./entries
import ./flag_list { FlagList }
import ./heading { Heading }
import ./panels { Panel }
import ./picker { Picker }
import ./sets { Sets }
import ./sheet
import ./stack_table { StackTable }
import ./table
import ./totals { Totals }

view Page() {
  var listener = shortcuts.Listener()

  <div
    class="app"
    on.mount={entries.listen_to_window()}
    on.keydown={
      if @listener.press(event, commands.with_keys) is some(action) { commands.run(action) }
    }
  >
    <header class="bar">
      <h1><img src="/icon.svg" alt=""/>"Mooring Stack Sheet"</h1>
      <HistoryButtons/>
      <DocumentButtons/>
    </header>
    <main>
      <aside><Drawing/></aside>
      <div class="work">
        if sheet.is_unreadable {
          <p class="alert warning">
            "The sheet that was saved here can't be read, so this is an example."
          </p>
        }
        <Heading/>
        <Totals/>
        <Banner/>
        <Panels/>
        <FlagList/>
        <AcceptedOnPaper/>
      </div>
    </main>
    if commands.is_adding { <Picker/> }
    <toasts.ToastList on.mousedown={entries.keep_focus(event)}/>
    <tooltips.Tooltips/>
  </div>
}

view Panels() {
  <tabs.Tabs
    id="panels"
    aria-label="Sheets"
    items={Panel.all}
    selected={panels.shown}
    on.select={
      entries.end_cell()
      panels.show(value)
    }
  >
    view label(panel) { {panel.label} }
  </tabs.Tabs>
  <tabs.Panel id="panels" class="panel">
    match panels.shown {
      :parts => {
        <RowButtons/>
        <StackTable/>
      }
      :hardware => <Sets/>
      :depths => <Depths/>
      :breaks => <Breaks/>
      :packing => <Checklist/>
    }
  </tabs.Panel>
}
