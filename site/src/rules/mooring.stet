// The whole sheet, as it's saved, with its ticks and its acceptances.
import json { Json }
import ./acceptance { Caution, caution_of }
import ./flags { flags_of }
import ./packing { Lot, packing_list }
import ./quantities { WaterDepth }
import ./safety { Margins }
import ./stack { Stack }
import ./survey { Survey }

pub data Mooring {
  name: Text,
  water_depth: WaterDepth,
  stack: Stack,
  margins: Margins = Margins {},
  packed: List<Lot> = [],  // Whole lots are kept, so a tick lapses if a count or a length changes.
  accepted: List<Caution> = [],
}

pub Mooring is Json

// A sheet in a file or in the browser may be older than the tidying of names.
pub fn read_mooring(text: Str) -> Mooring? {
  var mooring = try json.try_decode<Mooring>(text)
  mooring.reconcile()
  mooring
}

// Every sheet is reconciled as it's read, and after each change. The names come first, so that a
// tick outlasts the tidying of its part's.
pub fn Mooring.reconcile(edit self) {
  @tidy_names()
  @drop_lapsed_ticks()
  @drop_lapsed_acceptances()
}

fn Mooring.tidy_names(edit self) {
  @stack.tidy_names()
  for edit lot in @packed { lot.part = lot.part.tidied() }
}

// A lapsed tick that was kept would count again if its lot came back.
fn Mooring.drop_lapsed_ticks(edit self) {
  lots = packing_list(@stack.all_parts())
  @packed.retain(lot => lots.has(lot))
}

// A lapsed acceptance that was kept would count again if its caution came back.
fn Mooring.drop_lapsed_acceptances(edit self) {
  claim identical(self, Mooring { ..old self, accepted: @accepted })
  claim every caution: Caution {
    @accepted.has(caution)
      == ((old @accepted).has(caution) and any flag in flags_of(Survey(old self)) {
        caution_of(flag, Survey(old self)) == caution
      })
  }

  if @accepted.is_empty() { return }
  survey = Survey(self)
  present = flags_of(survey).filter_map(flag => caution_of(flag, survey))
  @accepted.retain(caution => present.has(caution))
}

// Ticks a lot off the packing list, or takes its tick away.
pub fn Mooring.tick(edit self, lot: Lot, is_packed: Bool) {
  @packed.retain(other => other.part != lot.part)
  if is_packed { @packed.push(lot) }
}

// This takes the caution as the crew saw it, so if that has changed since, it lapses at once.
pub fn Mooring.accept(edit self, seen: Caution) {
  claim identical(self, Mooring { ..old self, accepted: @accepted })
  claim every it: Caution { @accepted.has(it) == (it == seen or (old @accepted).has(it)) }

  if not @accepted.has(seen) { @accepted.push(seen) }
}

pub fn Mooring.take_back(edit self, caution: Caution) {
  claim identical(self, Mooring { ..old self, accepted: @accepted })
  claim every it: Caution {
    @accepted.has(it) == (it != caution and (old @accepted).has(it))
  }

  @accepted.retain(other => other != caution)
}
