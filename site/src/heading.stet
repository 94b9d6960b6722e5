// The head of the sheet: the mooring's name, the water depth and the margins.
import icons { Icon }
import widgets/menus
import widgets/toasts
import ./entries { Field }
import ./rules/quantities {
  Factor, factor_range, read_factor, read_reserve, read_water_depth, reserve_range,
  water_depth_range,
}
import ./rules/safety
import ./sheet

fn enter_water_depth(typed: Str) {
  if read_water_depth(typed) is some(depth) {
    sheet.change(it => it.water_depth = depth)
  } else {
    toasts.show("The water depth must be {water_depth_range}.", kind: :error)
  }
}

fn enter_factor(label: Str, typed: Str, set: fn(edit safety.Margins, Factor)) {
  if read_factor(typed) is some(factor) {
    sheet.change(it => set(edit it.margins, factor))
  } else {
    toasts.show("The {label} must be {factor_range}.", kind: :error)
  }
}

fn enter_reserve(typed: Str) {
  if read_reserve(typed) is some(reserve) {
    sheet.change(it => it.margins.reserve = reserve)
  } else {
    toasts.show("The reserve lift must be {reserve_range}.", kind: :error)
  }
}

pub view Heading() {
  mooring = sheet.current

  <div class="sheet-heading">
    <Field
      class="title"
      aria-label="Mooring's name"
      placeholder="Name this mooring"
      kept={mooring.name}
      on.enter={sheet.change(it => it.name = copy value)}
    />
    <label class="water">
      "Water depth"
      <span class="input">
        <Field
          aria-label="Water depth"
          inputmode="decimal"
          kept="{mooring.water_depth}"
          on.enter={enter_water_depth(value)}
        />
        <span>"m"</span>
      </span>
    </label>
    <menus.Popover class="screen-only" popup_label="Safety margins" popup_class="margins">
      view label() { <Icon name={icons.sliders_horizontal}/>"Margins" }
      <Margins/>
    </menus.Popover>
  </div>
}

view Margins() {
  margins = sheet.current.margins

  <div class="stack">
    <label>
      "Strength factor"
      <Field
        id="strength-factor"
        inputmode="decimal"
        kept="{margins.strength}"
        on.enter={enter_factor("strength factor", value, (it, factor) => it.strength = factor)}
      />
      <small>"Each part has to be this many times as strong as its load."</small>
    </label>
    <label>
      "Anchor factor"
      <Field
        id="anchor-factor"
        inputmode="decimal"
        kept="{margins.anchor}"
        on.enter={enter_factor("anchor factor", value, (it, factor) => it.anchor = factor)}
      />
      <small>"The anchor has to weigh this many times the pull on it."</small>
    </label>
    <label>
      "Reserve lift, kg"
      <Field
        id="reserve"
        inputmode="numeric"
        kept="{margins.reserve}"
        on.enter={enter_reserve(value)}
      />
      <small>"What's left after a break should have this much lift."</small>
    </label>
  </div>
}
