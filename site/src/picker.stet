// The dialog that adds a part.
import text_search
import widgets/combobox
import widgets/dialog
import ./commands
import ./glyphs { Badge }
import ./rules/catalog { Stock }
import ./rules/figures { describe }
import ./rules/parts { Part }
import ./sheet

data Choice { part: Part, is_in_use: Bool }

fn Choice.group(self) -> Str {
  if @is_in_use { "Another like one in this mooring" } else { @part.kind.label }
}

fn matching(query: Str, in_use: [Part]) -> List<Choice> {
  var choices = Stock.all.map(stock => Choice { part: stock.part(), is_in_use: false })
  for part in in_use {
    if not choices.any(it => it.part == part) { choices.push(Choice { part, is_in_use: true }) }
  }

  choices.filter(
    it => query.words()
      .all(word => text_search.contains("{it.part.kind.label} {it.part.name}", word))
  )
}

pub view Picker() {
  var query = ""
  live choices = matching(@query, sheet.current.stack.all_parts())

  <dialog.Dialog class="picker" aria-label="Choose a part" on.close={commands.stop_adding()}>
    <header class="row">
      <h2>"Choose a part"</h2>
      <button class="ghost end" on.click={commands.stop_adding()}>"Cancel"</button>
    </header>
    <p class="hint">
      "These figures are only typical. Pick the nearest, then type your own in the table."
    </p>
    <combobox.Combobox
      aria-label="Search the parts"
      placeholder="Float, wire, CTD…"
      autofocus
      mode={:always_open}
      text={@query}
      options={@choices}
      no_options="Nothing has that name. Try a kind, such as “instrument”."
      on.input={@query = value}
      on.pick={commands.add(value.part)}
    >
      view heading(choice, at) {
        if @choices.get(at - 1)?.group() != choice.group() {
          <div class="group">{choice.group()}</div>
        }
      }
      view row(choice) {
        <span class="choice">
          <Badge kind={choice.part.kind}/>
          <span class="name">{choice.part.name}</span>
          <small>{describe(choice.part)}</small>
        </span>
      }
    </combobox.Combobox>
  </dialog.Dialog>
}
