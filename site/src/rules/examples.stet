// The sheets that a crew can start from.
import ./catalog { Stock }
import ./mooring { Mooring }
import ./quantities { Length }
import ./spacing { recut_all }
import ./stack { Stack }

pub table Example | label: Str {
  deep            | "Deep-water example"
  shelf           | "Shelf example"
  faulty          | "Example with faults to mend"
  empty           | "Empty sheet"
}

pub fn Example.mooring(self) -> Mooring {
  match self {
    :deep => with_depths(deep_water(), [150, 450, 950, 1550])
    :shelf => with_depths(shelf(), [25, 70])
    :faulty => faulty()
    :empty => Mooring { name: "New mooring", water_depth: 1000, stack: Stack([]) }
  }
}

// Gives the instruments these depths, from the top down.
fn with_depths(take mooring: Mooring, depths: [Length]) -> Mooring {
  var aimed = mooring
  instruments = aimed.stack.rows.filter(row => row.part.kind == :instrument)
  for at, row in instruments { aimed.stack.set_desired(row.id, depths[at]) }

  recut_all(edit aimed)
  aimed
}

fn deep_water() -> Mooring {
  stock: List<Stock> = [
    :foam_sphere, :light_chain, :profiler, :wire, :ctd, :wire, :glass_four, :meter, :polyester,
    :trap, :polyester, :glass_four, :glass_four, :twin_release, :heavy_chain, :three_wheels,
  ]

  Mooring { name: "Slope mooring M2", water_depth: 2400, stack: Stack(stock.map(it => it.part())) }
}

fn shelf() -> Mooring {
  stock: List<Stock> = [
    :steel_sphere, :swivel, :ctd, :polyester, :hydrophone, :polyester, :glass_four, :release,
    :light_chain, :one_wheel,
  ]

  Mooring { name: "Shelf mooring S1", water_depth: 120, stack: Stack(stock.map(it => it.part())) }
}

fn faulty() -> Mooring {
  stack = Stack([
    Stock.glass_one.part(),
    Stock.trap.part(),
    Stock.wire.cut(150),
    Stock.foam_sphere.part(),
    Stock.meter.part(),
    Stock.polypropylene.cut(500),
    Stock.release.part(),
    Stock.one_wheel.part(),
  ])

  Mooring { name: "First draft", water_depth: 800, stack }
}
