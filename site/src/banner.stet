// The line that says whether the mooring is sound, and counts its flags.
import icons { Icon }
import ./accepting { AcceptedDialog }
import ./rules/figures { exact }
import ./sheet

// This keeps its height, and the flags are listed under the table. If they came above it, an edit
// would move the page just as the pointer was pressing something.
pub view Banner() {
  var is_reading = false

  if sheet.results.rows.is_empty() { return }

  margins = sheet.current.margins
  faults = sheet.raised.count(flag => flag.is_grave)
  cautions = sheet.raised.size - faults
  is_anchor_let_off = sheet.accepted.any(flag => flag.fault == :light_anchor)

  <p
    class="flag overall"
    role="status"
    class.clear={sheet.raised.is_empty()}
    class.grave={faults > 0}
  >
    if sheet.raised.is_empty() {
      <Icon name={icons.circle_check}/>
      <strong>"Taut, strong enough and anchored"</strong>
    } else {
      <Icon name={icons.flag}/>
      <strong>"{tally(faults, cautions)}, listed below"</strong>
    }
    if not sheet.accepted.is_empty() {
      <button class="link" aria-haspopup="dialog" on.click={@is_reading = true}>
        "{sheet.accepted.size} accepted"
      </button>
    }
    if is_anchor_let_off {
      <span class="let-off">"The anchor is under its margin"</span>
    }
    <span class="terms wide-only">
      "In still water, with {exact(margins.strength)}× on strength"
      if not is_anchor_let_off { " and {exact(margins.anchor)}× on the anchor" }
    </span>
  </p>
  if @is_reading { <AcceptedDialog on.close={@is_reading = false}/> }
}

fn tally(faults: Int, cautions: Int) -> Text {
  (grave, mild) = (faults.with_noun("fault", "faults"), cautions.with_noun("caution", "cautions"))
  if faults == 0 { mild } else if cautions == 0 { grave } else { "{grave} and {mild}" }
}
