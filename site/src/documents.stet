// Starting, opening, saving and printing a sheet.
import browser
import icons { Icon }
import json
import uploads
import widgets/menus { Menu, MenuItem }
import widgets/toasts
import ./entries
import ./exports { packing_csv, table_csv }
import ./rules/examples { Example }
import ./rules/mooring { Mooring, read_mooring }
import ./sheet
import ./table

fn replace_sheet(opened: Mooring) {
  // The new sheet's rows have the same ids, so an unfinished edit would land on one of them.
  entries.end_cell()
  if opened == sheet.current { return toasts.show("That's the sheet that's open.") }
  sheet.replace_with(opened)
  toasts.show("Opened “{opened.name}”. Undo brings back the last sheet.")
}

action open_file(file: File) {
  queue if running

  text = await Files.read_text(file)
  if text is some(contents) and read_mooring(contents) is some(opened) {
    replace_sheet(opened)
  } else {
    toasts.show("That isn't a sheet that this page saved, so nothing was changed.", kind: :error)
  }
}

fn download(contents: Str, ending: Str) {
  name = if sheet.current.name.is_blank() { "Mooring" } else { sheet.current.name.trim() }
  Files.download(File([contents], "{name}{ending}"))
}

pub view DocumentButtons() {
  <Menu class="ghost" aria-label="New">
    view label() {
      <Icon name={icons.file_plus}/><span class="wide-only">"New"</span>
    }
    for example in Example.all {
      <MenuItem on.click={replace_sheet(example.mooring())}>{example.label}</MenuItem>
    }
    for at, earlier in sheet.replaced key at {
      <MenuItem style.white-space="normal" on.click={replace_sheet(earlier)}>
        "Bring back “{earlier.name}”, {earlier.stack.rows.size.with_noun("part", "parts")}"
      </MenuItem>
    }
  </Menu>
  <uploads.FileButton
    class="ghost"
    aria-label="Open"
    accept=".json"
    multiple={false}
    on.files={for file in value { open_file(file) }}
  >
    <Icon name={icons.folder_open}/><span class="wide-only">"Open"</span>
  </uploads.FileButton>
  <Menu class="ghost" aria-label="Save">
    view label() {
      <Icon name={icons.download}/><span class="wide-only">"Save"</span>
    }
    <MenuItem on.click={download(json.encode(sheet.current), ".json")}>
      "Sheet, to open again"
    </MenuItem>
    <MenuItem on.click={download(table_csv(sheet.results, sheet.raised, sheet.accepted), ".csv")}>
      "Table as CSV"
    </MenuItem>
    <MenuItem on.click={download(packing_csv(sheet.lots), " packing list.csv")}>
      "Packing list as CSV"
    </MenuItem>
    <MenuItem on.click={Window.print()}>"Print this tab"</MenuItem>
  </Menu>
}
