// The head of the sheet: the site, the margins, the main figures and the flags.
import icons { Icon }
import widgets/dialog
import widgets/menus
import widgets/toasts
import ./entries { Field }
import ./rules/acceptance { Caution, caution_of }
import ./rules/figures { exact, kg, meters }
import ./rules/flags { Flag }
import ./rules/quantities {
  Factor, factor_range, read_factor, read_reserve, read_water_depth, reserve_range,
  water_depth_range,
}
import ./rules/safety
import ./sheet

fn enter_water_depth(typed: Str) {
  if read_water_depth(typed) is some(depth) {
    sheet.change(it => it.water_depth = depth)
  } else {
    toasts.show("The water depth must be {water_depth_range}.", kind: :error)
  }
}

fn enter_factor(label: Str, typed: Str, set: fn(edit safety.Margins, Factor)) {
  if read_factor(typed) is some(factor) {
    sheet.change(it => set(edit it.margins, factor))
  } else {
    toasts.show("The {label} must be {factor_range}.", kind: :error)
  }
}

fn enter_reserve(typed: Str) {
  if read_reserve(typed) is some(reserve) {
    sheet.change(it => it.margins.reserve = reserve)
  } else {
    toasts.show("The reserve lift must be {reserve_range}.", kind: :error)
  }
}

pub view Site() {
  mooring = sheet.current

  <div class="site">
    <Field
      class="title"
      aria-label="Mooring's name"
      placeholder="Name this mooring"
      kept={mooring.name}
      on.enter={sheet.change(it => it.name = copy value)}
    />
    <label class="water">
      "Water depth"
      <span class="input">
        <Field
          aria-label="Water depth"
          inputmode="decimal"
          kept="{mooring.water_depth}"
          on.enter={enter_water_depth(value)}
        />
        <span>"m"</span>
      </span>
    </label>
    <menus.Popover class="screen-only" popup_label="Safety margins" popup_class="margins">
      view label() { <Icon name={icons.sliders_horizontal}/>"Margins" }
      <Margins/>
    </menus.Popover>
  </div>
}

view Margins() {
  margins = sheet.current.margins

  <div class="stack">
    <label>
      "Strength factor"
      <Field
        id="strength-factor"
        inputmode="decimal"
        kept="{margins.strength}"
        on.enter={enter_factor("strength factor", value, (it, factor) => it.strength = factor)}
      />
      <small>"Each part has to be this many times as strong as its load."</small>
    </label>
    <label>
      "Anchor factor"
      <Field
        id="anchor-factor"
        inputmode="decimal"
        kept="{margins.anchor}"
        on.enter={enter_factor("anchor factor", value, (it, factor) => it.anchor = factor)}
      />
      <small>"The anchor has to weigh this many times the pull on it."</small>
    </label>
    <label>
      "Reserve lift, kg"
      <Field
        id="reserve"
        inputmode="numeric"
        kept="{margins.reserve}"
        on.enter={enter_reserve(value)}
      />
      <small>"What's left after a break should have this much lift."</small>
    </label>
  </div>
}

pub view Totals() {
  rows = sheet.results.rows
  top = rows.first() else return
  busiest = sheet.results.all.max_by(row => row.load_percent()) else return
  recovered = rows.count(row => row.if_broken?.floats() == true)

  <dl class="totals">
    <Total
      label="Depth of the top"
      figure={if sheet.can_stand { meters(top.stance.top) } else { "Unknown" }}
    >
      if sheet.can_stand {
        "{meters(sheet.results.water_depth - top.stance.top)} above the seabed"
      } else {
        "It wouldn't stand as listed"
      }
    </Total>
    <Total label="Most strength used" figure="{busiest.load_percent()}%">{busiest.title()}</Total>
    if sheet.results.hold is some(hold) {
      <Total label="Pull on the anchor" figure={kg(hold.pull)}>
        "It weighs {kg(hold.weight)} in water"
      </Total>
    }
    if sheet.results.release_at() is some(joints) and joints > 0 {
      <Total label="Breaks that float back" figure="{recovered} of {joints}">
        "Above the release"
      </Total>
    }
  </dl>
}

view Total(label: Str, figure: Str, children: view()) {
  <div><dt>{label}</dt><dd class="figure">{figure}</dd><dd class="note">children()</dd></div>
}

fn tally(faults: Int, cautions: Int) -> Text {
  (grave, mild) = (faults.with_noun("fault", "faults"), cautions.with_noun("caution", "cautions"))
  if faults == 0 { mild } else if cautions == 0 { grave } else { "{grave} and {mild}" }
}

// This keeps its height, and the flags are listed under the table. If they came above it, an edit
// would move the page just as the pointer was pressing something.
pub view Verdict() {
  var is_reading = false

  if sheet.results.rows.is_empty() { return }

  margins = sheet.current.margins
  faults = sheet.raised.count(flag => flag.is_grave)
  cautions = sheet.raised.size - faults
  is_anchor_let_off = sheet.accepted.any(flag => flag.fault == :light_anchor)

  <p
    class="flag overall"
    role="status"
    class.clear={sheet.raised.is_empty()}
    class.grave={faults > 0}
  >
    if sheet.raised.is_empty() {
      <Icon name={icons.circle_check}/>
      <strong>"Taut, strong enough and anchored"</strong>
    } else {
      <Icon name={icons.flag}/>
      <strong>"{tally(faults, cautions)}, listed below"</strong>
    }
    if not sheet.accepted.is_empty() {
      <button class="link" aria-haspopup="dialog" on.click={@is_reading = true}>
        "{sheet.accepted.size} accepted"
      </button>
    }
    if is_anchor_let_off {
      <span class="let-off">"The anchor is under its margin"</span>
    }
    <span class="terms wide-only">
      "In still water, with {exact(margins.strength)}× on strength"
      if not is_anchor_let_off { " and {exact(margins.anchor)}× on the anchor" }
    </span>
  </p>
  if @is_reading { <AcceptedDialog on.close={@is_reading = false}/> }
}

view AcceptedDialog(on.close) {
  fn take_back(caution: Caution) {
    sheet.change(it => it.take_back(caution))
    if sheet.accepted.is_empty() { on.close() }
  }

  <dialog.Dialog class="reading" aria-label="Accepted cautions" on.close={on.close()}>
    <h2>"Accepted cautions"</h2>
    <p class="hint">"Each is flagged again if a figure in it changes."</p>
    <div class="list-of-flags" tabindex="-1">
      for flag in sheet.accepted key flag.fault {
        caution = caution_of(flag, sheet.results) else panic("it was accepted")
        <p class="flag accepted">
          <Icon name={icons.check}/>
          <Words flag={flag}/>
          <CautionButton key={caution} label="Take back" flag={flag} on.press={take_back(caution)}/>
        </p>
      }
      if sheet.accepted.is_empty() { <p class="empty">"None is accepted now."</p> }
    </div>
    <footer><button autofocus on.click={on.close()}>"Close"</button></footer>
  </dialog.Dialog>
}

// Under a long table there's room for a flag or two, until the crew asks for more.
pub view Flags() {
  var is_expanded = false

  if sheet.raised.is_empty() { return }
  <section class="flags" class.expanded={@is_expanded} aria-label="Flags">
    <div class="list-of-flags" tabindex="-1">
      for flag in sheet.raised key flag.fault { <Raised flag={flag}/> }
    </div>
    if sheet.raised.size > 1 {
      <button
        class="ghost small more"
        aria-label="More room for the flags"
        data-tip={if @is_expanded { "Less room for the flags" } else { "More room for the flags" }}
        aria-pressed={@is_expanded}
        on.click={@is_expanded = not @is_expanded}
      >
        "{sheet.raised.size}"
        <Icon name={if @is_expanded { icons.chevrons_down } else { icons.chevrons_up }}/>
      </button>
    }
  </section>
}

pub view AcceptedOnPaper() {
  if sheet.accepted.is_empty() { return }
  <div class="list-of-flags on-paper">
    for flag in sheet.accepted key flag.fault {
      <p class="flag accepted"><b class="mark">"Accepted"</b><Words flag={flag}/></p>
    }
  </div>
}

view Raised(flag: Flag) {
  <p class="flag" class.grave={flag.is_grave}>
    <Icon name={if flag.is_grave { icons.octagon_alert } else { icons.triangle_alert }}/>
    <Words flag={flag}/>
    if caution_of(flag, sheet.results) is some(caution) {
      // Pressing this ends an entry, which may change the caution before the click. The key then
      // replaces the button, so the click can't accept figures that weren't seen.
      <CautionButton
        key={caution}
        label="Accept"
        flag={flag}
        on.press={sheet.change(it => it.accept(caution))}
      />
    } else if not flag.is_grave {
      <small class="always screen-only">"Always flagged"</small>
    }
  </p>
}

view Words(flag: Flag) {
  <span><strong>"{flag.title}."</strong>" {flag.detail}"</span>
}

view CautionButton(label: Str, flag: Flag, on.press) {
  // A finger's click goes to whatever is there when it lifts, even a button that's only just come.
  var was_touched = false

  <button
    class="small screen-only"
    aria-label="{label} “{flag.title}”"
    on.pointerdown={@was_touched = true}
    on.click={if @was_touched or not event.touch { on.press() }}
  >
    {label}
  </button>
}
