// Typical parts to start from. Their figures are plausible, but aren't from any maker's data sheet.
import ./parts { Kind, Part }
import ./quantities { Length, Strength, Stretch, Weight }

pub table Stock | kind: Kind | title: Str | length: Length | weight: Weight | strength: Strength
    | stretch: Stretch {
  foam_sphere   | :float      | "Foam sphere, 45 in"  | 1.5  | -420   | 4500   | 0
  steel_sphere  | :float      | "Steel sphere, 28 in" | 1    | -135   | 3600   | 0
  glass_four    | :float      | "Four glass floats"   | 4    | -88    | 4800   | 0
  glass_one     | :float      | "Glass float, 17 in"  | 1    | -22    | 4800   | 0
  profiler      | :instrument | "Current profiler"    | 1.2  | 28     | 4500   | 0
  meter         | :instrument | "Current meter"       | 0.9  | 12     | 4000   | 0
  ctd           | :instrument | "CTD"                 | 0.7  | 3      | 2700   | 0
  trap          | :instrument | "Sediment trap"       | 1.7  | 35     | 3000   | 0
  hydrophone    | :instrument | "Hydrophone"          | 1.1  | 14     | 3000   | 0
  wire          | :rope       | "Wire rope, 5 mm"     | 100  | 0.07   | 1800   | 1.5
  polyester     | :rope       | "Polyester, 12 mm"    | 100  | 0.03   | 3000   | 12
  nylon         | :rope       | "Nylon, 16 mm"        | 100  | 0.015  | 5000   | 30
  polypropylene | :rope       | "Polypropylene, 8 mm" | 100  | -0.004 | 950    | 20
  light_chain   | :chain      | "Chain, 10 mm"        | 3    | 1.8    | 4800   | 0
  heavy_chain   | :chain      | "Chain, 13 mm"        | 5    | 3      | 8000   | 0
  shackle       | :fitting    | "Shackle, 16 mm"      | 0.07 | 0.6    | 16_000 | 0
  swivel        | :fitting    | "Swivel"              | 0.2  | 2.5    | 9000   | 0
  release       | :release    | "Acoustic release"    | 0.9  | 22     | 5500   | 0
  twin_release  | :release    | "Twin releases"       | 1.3  | 45     | 5500   | 0
  one_wheel     | :anchor     | "One train wheel"     | 0.4  | 300    | 8000   | 0
  three_wheels  | :anchor     | "Three train wheels"  | 0.8  | 900    | 8000   | 0
}

pub fn Stock.part(self) -> Part { @cut(@length) }

pub fn Stock.cut(self, length: Length) -> Part {
  Part {
    kind: @kind,
    name: @title,
    length,
    weight: @weight,
    strength: @strength,
    stretch: @stretch,
  }
}
