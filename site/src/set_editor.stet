// The dialog that adds or edits a set of hardware. Nothing changes until it's saved.
import fields
import icons { Icon }
import extra/data_table { column }
import widgets/dialog
import ./rules/catalog { Stock }
import ./rules/drafts { PieceDraft, SetDraft }
import ./rules/hardware { HardwareSet, max_pieces }
import ./sets { change_joints }
import ./sheet

data Line { at: Size }

Line is fields.Fields

// `original` is the set as it was when the dialog opened, or none for a new one.
pub view SetEditor(original: HardwareSet?, on.close) {
  var name: Text = original?.name else ""
  var pieces: List<PieceDraft> =
    original.map(set => set.pieces.map(piece => PieceDraft(piece))) else [new_piece()]
  var problem = ""

  live title = if original is none { "Add a set" } else { "Edit a set" }
  live columns = [
    column("name", "Piece", has_data: false),
    column("length", "Length, m", width: 96, has_data: false),
    column("weight", "Weight in water,\u{a0}kg", width: 96, has_data: false),
    column("strength", "Breaking load,\u{a0}kg", width: 110, has_data: false),
    column("buttons", "Order", width: 130, has_data: false),
  ]
  live lines = List.filled_by(@pieces.size, at => Line { at })
  live listed = data_table.table(@lines, line => "{line.at}", @columns, is_paged: false)

  fn save() {
    hardware = copy sheet.current.stack.hardware

    // The id isn't enough, since another sheet has the same ids.
    if original is some(seen) and hardware.find(seen.id) != seen {
      @problem = "This can't be saved, since another tab has changed or deleted the set."
      return
    }

    draft = SetDraft { id: original?.id else hardware.next_id, name: @name, pieces: @pieces }
    set = draft.read(hardware) catch mistake {
      @problem = mistake.reason
      return
    }

    change_joints("Saved “{set.name}”.", stack => stack.put_set(set))
    on.close()
  }

  // A stray click outside would lose all that was typed, so only Escape and Cancel close it.
  <dialog.AlertDialog class="editor" role="dialog" aria-label={@title} on.close={on.close()}>
    <form on.submit={save()}>
      <h2>{@title}</h2>
      <label>"Set's name" <input autofocus value={edit @name}/></label>
      <data_table.Table table={@listed} label="Pieces, from the top down" class="figures">
        view cell(line, field) {
          if line.at < @pieces.size {
            <Cell pieces={edit @pieces} at={line.at} field={field}/>
          }
        }
      </data_table.Table>
      <div class="row">
        <button
          type="button"
          disabled={@pieces.size >= max_pieces}
          on.click={@pieces.push(new_piece())}
        >
          <Icon name={icons.plus}/>"Add a piece"
        </button>
        <span class="hint">
          "A set has one to six pieces, from the top down, and none can float."
        </span>
      </div>
      if @problem != "" {
        <p class="alert danger problem" role="alert">{@problem}</p>
      }
      <footer>
        <button type="button" on.click={on.close()}>"Cancel"</button>
        <button class="primary">"Save the set"</button>
      </footer>
    </form>
  </dialog.AlertDialog>
}

fn new_piece() -> PieceDraft { PieceDraft(Stock.shackle.part()) }

view Cell(edit pieces: List<PieceDraft>, at: Size, field: Str) {
  piece = "piece {at + 1}"

  match field {
    "name" => <input aria-label="Name of {piece}" value={edit @pieces[at].name}/>
    "length" => <Figure label="Length, m">
      <input aria-label="Length of {piece}" inputmode="decimal" value={edit @pieces[at].length}/>
    </Figure>
    "weight" => <Figure label="Weight in water, kg">
      <input aria-label="Weight of {piece}" inputmode="decimal" value={edit @pieces[at].weight}/>
    </Figure>
    "strength" => <Figure label="Breaking load, kg">
      <input
        aria-label="Breaking load of {piece}"
        inputmode="numeric"
        value={edit @pieces[at].strength}
      />
    </Figure>
    else => <span class="buttons">
      <button
        type="button"
        class="ghost icon"
        aria-label="Move {piece} up"
        disabled={at == 0}
        on.click={@pieces.swap(at - 1, at)}
      >
        <Icon name={icons.arrow_up}/>
      </button>
      <button
        type="button"
        class="ghost icon"
        aria-label="Move {piece} down"
        disabled={at + 1 == @pieces.size}
        on.click={@pieces.swap(at, at + 1)}
      >
        <Icon name={icons.arrow_down}/>
      </button>
      <button
        type="button"
        class="ghost icon"
        aria-label="Remove {piece}"
        disabled={@pieces.size == 1}
        on.click={_ = @pieces.remove(at)}
      >
        <Icon name={icons.trash}/>
      </button>
    </span>
  }
}

// On a phone the table has no headings.
view Figure(label: Str, children: view()) {
  <label class="figure"><small class="narrow-only">{label}</small>children()</label>
}
