import ./flags { Fault }
import ./parts { Kind }
import ./quantities { Kilograms, Meters, Ratio }
import ./safety { Margins }
import ./samples { moored, mooring_of }
import ./stack { Stack }

// The figures are small and whole, so that a load often ties with a strength.
type Kilos = Int where -9 <= it <= 9
type Count = Int where 1 <= it <= 30
type Tenths = Int where 10 <= it <= 40
data Drawn { kind: Kind, meters: Count, kilos: Kilos, strength: Count }
type Anchors = List<(Count, Count)> where it.size <= 3

type Color = clear | amber | red

fn Drawn.part(self) -> Part {
  Part {
    kind: @kind,
    name: "Part",
    length: Meters(@meters),
    weight: Kilograms(@kilos),
    strength: @strength,
  }
}

fn color_of(flags: [Flag], is_about: fn(Fault) -> Bool) -> Color {
  found = flags.filter(flag => is_about(flag.fault))
  expect found.size <= 1
  flag = found.first() else return :clear
  if flag.is_grave { :red } else { :amber }
}

fn color_for(capacity: Int, demand: Int, tenths: Int) -> Color {
  if demand >= capacity { :red } else if demand * tenths > capacity * 10 { :amber } else { :clear }
}

test "at any margins, each flag is red, amber or absent as a plain tally says" (
  upper: List<Drawn>,
  anchors: Anchors,
  strength_tenths: Tenths,
  anchor_tenths: Tenths,
) {
  var parts = upper.map(it => it.part())
  var weights =
    upper.map(it => if it.kind is :rope | :chain { it.kilos * it.meters } else { it.kilos })
  for (kilos, strength) in anchors {
    parts.push(Part {
      kind: :anchor,
      name: "Anchor",
      length: 1,
      weight: Kilograms(kilos),
      strength,
    })

    weights.push(kilos)
  }

  if parts.is_empty() { return }
  margins = Margins { strength: Ratio.units(strength_tenths), anchor: Ratio.units(anchor_tenths) }
  flags = Assessment(Mooring { ..moored(parts), margins }).flags

  var hanging = parts.size
  while hanging > 0 and parts[hanging - 1].kind == :anchor { hanging -= 1 }

  for index, part in parts {
    (above, below) = (-weights[..index].sum(), -weights[..index + 1].sum())
    load = if index < hanging { max(above.abs(), below.abs()) } else { max(max(above, below), 0) }
    slack: Color = if index < hanging and below <= 0 { :red } else { :clear }
    expect color_of(flags, it => it is :slack(first, last) and first <= index <= last) == slack
    expect color_of(flags, it => it == :overloaded(index))
      == color_for(part.strength, load, strength_tenths)
  }

  hold = color_for(weights[hanging..].sum(), max(-weights[..hanging].sum(), 0), anchor_tenths)
  expect (color_of(flags, it => it == :no_anchor), color_of(flags, it => it == :light_anchor))
    == if hanging == parts.size { (Color.red, Color.clear) } else { (Color.clear, hold) }
}

test "the cautions about recovery are those that a plain tally gives" (
  upper: List<Drawn>,
  lower: List<Drawn>,
  reserve: Count,
) {
  release = Drawn { kind: :release, meters: 1, kilos: 2, strength: 1 }
  drawn = upper + [release] + lower
  stack = Stack(drawn.map(it => it.part()))
  margins = Margins { reserve }
  flags = Assessment(Mooring { ..mooring_of(stack), margins }).flags

  // This climbs from the seabed, and looks at each part and then the joint on top of it.
  var is_released = false, is_past_tackle = false, left = 0, joints = 0, worst = (0, 0)
  for index, it in reverse drawn {
    is_released = is_released or it.kind == :release
    is_lost = not is_released and it.kind is :instrument | :float
    expect color_of(flags, fault => fault == :below_release(index))
      == if is_lost { Color.amber } else { Color.clear }
    if not is_released { continue }
    left -= if it.kind is :rope | :chain { it.kilos * it.meters } else { it.kilos }
    is_past_tackle = is_past_tackle or it.kind is :float | :instrument | :rope | :anchor
    if index > 0 and is_past_tackle and left < reserve {
      joints += 1
      if reserve - left >= worst.1 { worst = (index, reserve - left) }
    }
  }

  details = flags.filter(flag => flag.fault == :unrecoverable).map(flag => flag.detail)
  expect details.size == min(joints, 1) and details.all(it => it.contains("below {joints} joint"))
  expect details.all(
    it => it.contains("under row {worst.0} (Part), and needs {worst.1.with_commas()} kg more")
  )
}
