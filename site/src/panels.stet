// Which of the page's tabs is open.

pub table Panel | label: Str {
  parts         | "Parts"
  hardware      | "Hardware"
  depths        | "Depths"
  breaks        | "Break check"
  packing       | "Packing list"
}

pub var shown = Panel.parts

pub fn show(panel: Panel) { @shown = panel }
