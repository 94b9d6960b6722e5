// Accepting a caution, and the lists of those that are accepted, on the screen and on paper.
import icons { Icon }
import widgets/dialog
import ./entries { SeenButton }
import ./flag_list { Words }
import ./rules/acceptance { Caution, caution_of }
import ./rules/flags { Flag }
import ./sheet

pub view AcceptButton(flag: Flag, caution: Caution) {
  <CautionButton
    label="Accept"
    flag={flag}
    caution={caution}
    on.press={sheet.change(it => it.accept(caution))}
  />
}

pub view AcceptedDialog(on.close) {
  fn take_back(caution: Caution) {
    sheet.change(it => it.take_back(caution))
    if sheet.accepted.is_empty() { on.close() }
  }

  <dialog.Dialog class="reading" aria-label="Accepted cautions" on.close={on.close()}>
    <h2>"Accepted cautions"</h2>
    <p class="hint">"Each is flagged again if a figure in it changes."</p>
    <div class="list-of-flags" tabindex="-1">
      for flag in sheet.accepted key flag.fault {
        caution = caution_of(flag, sheet.results) else panic("it was accepted")
        <p class="flag accepted">
          <Icon name={icons.check}/>
          <Words flag={flag}/>
          <CautionButton
            label="Take back"
            flag={flag}
            caution={caution}
            on.press={take_back(caution)}
          />
        </p>
      }
      if sheet.accepted.is_empty() { <p class="empty">"None is accepted now."</p> }
    </div>
    <footer><button autofocus on.click={on.close()}>"Close"</button></footer>
  </dialog.Dialog>
}

pub view AcceptedOnPaper() {
  if sheet.accepted.is_empty() { return }
  <div class="list-of-flags on-paper">
    for flag in sheet.accepted key flag.fault {
      <p class="flag accepted"><b class="mark">"Accepted"</b><Words flag={flag}/></p>
    }
  </div>
}

view CautionButton(label: Str, flag: Flag, caution: Caution, on.press) {
  <SeenButton
    key={caution}
    class="small screen-only"
    aria-label="{label} “{flag.title}”"
    on.press={on.press()}
  >
    {label}
  </SeenButton>
}
