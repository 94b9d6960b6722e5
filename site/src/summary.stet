// The head of the sheet: the site, the margins, the main figures and the flags.
import icons { Icon }
import widgets/menus
import widgets/toasts
import ./rules/figures { exact, kg, meters }
import ./rules/flags { Flag }
import ./rules/mooring { WaterDepth }
import ./rules/safety { Factor }
import ./rules/typing { read_factor, read_length, read_reserve }
import ./sheet

fn enter_water_depth(typed: Str) {
  if read_length(typed) is some(length) and WaterDepth.of(length) is some(depth) {
    sheet.change(it => it.water_depth = depth)
  } else {
    toasts.show("The water depth must be from 1 to 12,000 m, to the centimeter.", kind: :error)
  }
}

fn enter_factor(label: Str, typed: Str, set: fn(edit safety.Margins, Factor)) {
  if read_factor(typed) is some(factor) {
    sheet.change(it => set(edit it.margins, factor))
  } else {
    toasts.show("The {label} must be from 1 to 20, to one decimal place.", kind: :error)
  }
}

fn enter_reserve(typed: Str) {
  if read_reserve(typed) is some(reserve) {
    sheet.change(it => it.margins.reserve = reserve)
  } else {
    toasts.show("The reserve lift must be a whole number from 0 to 100,000 kg.", kind: :error)
  }
}

pub view Site() {
  mooring = sheet.current

  <div class="site">
    <input
      class="title"
      aria-label="Mooring's name"
      placeholder="Name this mooring"
      value={mooring.name}
      on.change={sheet.change(it => it.name = copy value)}
    />
    <label class="water">
      "Water depth"
      <span class="input">
        <input
          aria-label="Water depth"
          inputmode="decimal"
          value="{mooring.water_depth}"
          on.change={enter_water_depth(value)}
        />
        <span>"m"</span>
      </span>
    </label>
    <menus.Popover class="screen-only" popup_label="Safety margins">
      view label() { <Icon name={icons.sliders_horizontal}/>"Margins" }
      <Margins/>
    </menus.Popover>
  </div>
}

view Margins() {
  margins = sheet.current.margins

  <div class="stack">
    <label>
      "Strength factor"
      <input
        id="strength-factor"
        inputmode="decimal"
        value="{margins.strength}"
        on.change={enter_factor("strength factor", value, (it, factor) => it.strength = factor)}
      />
      <small>"Each part has to be this many times as strong as its load."</small>
    </label>
    <label>
      "Anchor factor"
      <input
        id="anchor-factor"
        inputmode="decimal"
        value="{margins.anchor}"
        on.change={enter_factor("anchor factor", value, (it, factor) => it.anchor = factor)}
      />
      <small>"The anchor has to weigh this many times the pull on it."</small>
    </label>
    <label>
      "Reserve lift, kg"
      <input
        id="reserve"
        inputmode="numeric"
        value="{margins.reserve}"
        on.change={enter_reserve(value)}
      />
      <small>"What's left after a break should have this much lift."</small>
    </label>
  </div>
}

pub view Totals() {
  rows = sheet.results.rows
  top = rows.first() else return
  busiest = sheet.results.all.max_by(row => row.load_percent()) else return
  recovered = rows.count(row => row.if_broken?.floats() == true)

  <dl class="totals">
    <Total
      label="Depth of the top"
      figure={if sheet.can_stand { meters(top.stance.top) } else { "Unknown" }}
    >
      if sheet.can_stand {
        "{meters(sheet.results.water_depth - top.stance.top)} above the seabed"
      } else {
        "It wouldn't stand as listed"
      }
    </Total>
    <Total label="Most strength used" figure="{busiest.load_percent()}%">{busiest.title()}</Total>
    if sheet.results.hold is some(hold) {
      <Total label="Pull on the anchor" figure={kg(hold.pull)}>
        "It weighs {kg(hold.weight)} in water"
      </Total>
    }
    if sheet.results.release_row() is some(joints) and joints > 0 {
      <Total label="Breaks that float back" figure="{recovered} of {joints}">
        "Above the release"
      </Total>
    }
  </dl>
}

view Total(label: Str, figure: Str, children: view()) {
  <div><dt>{label}</dt><dd class="figure">{figure}</dd><dd class="note">children()</dd></div>
}

fn tally(faults: Int, cautions: Int) -> Text {
  (grave, mild) = (faults.with_noun("fault", "faults"), cautions.with_noun("caution", "cautions"))
  if faults == 0 { mild } else if cautions == 0 { grave } else { "{grave} and {mild}" }
}

// This keeps its height, and the flags are listed under the table. If they came above it, an edit
// would move the page just as the pointer was pressing something.
pub view Verdict() {
  if sheet.results.rows.is_empty() { return }

  margins = sheet.current.margins
  faults = sheet.raised.count(flag => flag.is_grave)
  cautions = sheet.raised.size - faults

  <p
    class="flag overall"
    role="status"
    class.clear={sheet.raised.is_empty()}
    class.grave={faults > 0}
  >
    if sheet.raised.is_empty() {
      <Icon name={icons.circle_check}/>
      <strong>"Taut, strong enough and anchored"</strong>
    } else {
      <Icon name={icons.flag}/>
      <strong>"{tally(faults, cautions)}, listed below"</strong>
    }
    <span class="terms wide-only">
      "In still water, with {exact(margins.strength)}× on strength "
      "and {exact(margins.anchor)}× on the anchor"
    </span>
  </p>
}

// Under a long table there's room for a flag or two, until the crew asks for more.
pub view Flags() {
  var is_expanded = false

  if sheet.raised.is_empty() { return }
  <section class="flags" class.expanded={@is_expanded} aria-label="Flags">
    <div class="list-of-flags">
      for flag in sheet.raised key flag.fault { <Raised flag={flag}/> }
    </div>
    if sheet.raised.size > 1 {
      <button
        class="ghost small more"
        aria-label="More room for the flags"
        data-tip={if @is_expanded { "Less room for the flags" } else { "More room for the flags" }}
        aria-pressed={@is_expanded}
        on.click={@is_expanded = not @is_expanded}
      >
        "{sheet.raised.size}"
        <Icon name={if @is_expanded { icons.chevrons_down } else { icons.chevrons_up }}/>
      </button>
    }
  </section>
}

view Raised(flag: Flag) {
  <p class="flag" class.grave={flag.is_grave}>
    <Icon name={if flag.is_grave { icons.octagon_alert } else { icons.triangle_alert }}/>
    <span><strong>"{flag.title}."</strong>" {flag.detail}"</span>
  </p>
}
