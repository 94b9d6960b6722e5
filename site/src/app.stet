import ./drawing { Drawing }
import ./sheet
import ./stack_table { StackTable }
import ./summary { Flags, Site, Totals }

view Page() {
  <div class="app">
    <header class="bar">
      <h1><img src="/icon.svg" alt=""/>"Mooring Stack Sheet"</h1>
    </header>
    <main>
      <aside><Drawing/></aside>
      <div class="work">
        if sheet.is_unreadable {
          <p class="alert warning">
            "The sheet that was saved here can't be read, so this is an example."
          </p>
        }
        <Site/>
        <Totals/>
        <Flags/>
        <StackTable/>
      </div>
    </main>
  </div>
}
