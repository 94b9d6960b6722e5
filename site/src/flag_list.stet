// The flags that are listed under every tab.
import icons { Icon }
import ./accepting { AcceptButton }
import ./rules/acceptance { caution_of }
import ./rules/flags { Flag }
import ./sheet

// Under a long table there's room for a flag or two, until the crew asks for more.
pub view FlagList() {
  var is_expanded = false

  if sheet.raised.is_empty() { return }
  <section class="flags" class.expanded={@is_expanded} aria-label="Flags">
    <div class="list-of-flags" tabindex="-1">
      for flag in sheet.raised key flag.fault { <Raised flag={flag}/> }
    </div>
    if sheet.raised.size > 1 {
      <button
        class="ghost small more"
        aria-label="More room for the flags"
        data-tip={if @is_expanded { "Less room for the flags" } else { "More room for the flags" }}
        aria-pressed={@is_expanded}
        on.click={@is_expanded = not @is_expanded}
      >
        "{sheet.raised.size}"
        <Icon name={if @is_expanded { icons.chevrons_down } else { icons.chevrons_up }}/>
      </button>
    }
  </section>
}

view Raised(flag: Flag) {
  <p class="flag" class.grave={flag.is_grave}>
    <Icon name={if flag.is_grave { icons.octagon_alert } else { icons.triangle_alert }}/>
    <Words flag={flag}/>
    if caution_of(flag, sheet.results) is some(caution) {
      <AcceptButton flag={flag} caution={caution}/>
    } else if not flag.is_grave {
      <small class="always screen-only">"Always flagged"</small>
    }
  </p>
}

pub view Words(flag: Flag) {
  <span><strong>"{flag.title}."</strong>" {flag.detail}"</span>
}
