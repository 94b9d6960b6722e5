// The mooring's main figures.
import ./rules/figures { kg, meters }
import ./sheet

pub view Totals() {
  rows = sheet.results.rows
  top = rows.first() else return
  busiest = sheet.results.all.max_by(row => row.load_percent()) else return
  recovered = rows.count(row => row.if_broken?.floats() == true)

  <dl class="totals">
    <Total
      label="Depth of the top"
      figure={if sheet.can_stand { meters(top.stance.top) } else { "Unknown" }}
    >
      if sheet.can_stand {
        "{meters(sheet.results.water_depth - top.stance.top)} above the seabed"
      } else {
        "It wouldn't stand as listed"
      }
    </Total>
    <Total label="Most strength used" figure="{busiest.load_percent()}%">{busiest.title()}</Total>
    if sheet.results.hold is some(hold) {
      <Total label="Pull on the anchor" figure={kg(hold.pull)}>
        "It weighs {kg(hold.weight)} in water"
      </Total>
    }
    if sheet.results.release_at() is some(joints) and joints > 0 {
      <Total label="Breaks that float back" figure="{recovered} of {joints}">
        "Above the release"
      </Total>
    }
  </dl>
}

view Total(label: Str, figure: Str, children: view()) {
  <div><dt>{label}</dt><dd class="figure">{figure}</dd><dd class="note">children()</dd></div>
}
