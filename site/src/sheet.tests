// The code between a click and the proved rules, tried against a plain list of parts.
import random
import test_tabs { BrowserTab, css }
import ./driver { add_part, cell, enter, open_with, read_column, stored_sheet }
import ./rules/catalog { Stock }
import ./rules/parts { Part }
import ./rules/quantities { Kilograms, Meters, Percent }
import ./rules/samples { rope, solid }

with test_tabs

// With so few figures, edited parts often come out identical.
type Figure = Int where 1 <= it <= 3

type Change =
  | add
  | duplicate
  | move_up
  | move_down
  | remove
  | rename(Figure)
  | set_length(Figure)
  | set_weight(Figure)
  | set_strength(Figure)
  | set_stretch(Figure)

type Step = change(row: Int, Change) | undo | redo

// A run in the browser takes seconds, so there are a few long ones, from seeds.
fn draw_steps(seed: u64) -> List<Step> {
  var rng = random.new(seed), steps = List<Step>()
  for _ in 0..30 {
    (row, figure) = (rng.below(100), 1 + rng.below(3))
    changes: List<Change> = [
      :add, :duplicate, :move_up, :move_down, :remove, :rename(figure), :set_length(figure),
      :set_weight(figure), :set_strength(figure), :set_stretch(figure),
    ]
    choices = changes.map(change => Step.change(row, change)) + [Step.undo, :undo, :redo, :redo]
    steps.push(choices[rng.below(choices.size)])
  }

  steps
}

// Makes a change both on the page and in the list.
fn make(change: Change, tab: BrowserTab, edit parts: List<Part>, at: Size) {
  tab.click(cell(at + 1, "name"))
  match change {
    :add => {
      add_part(tab, "hydrophone")
      var place = at + 1
      while place > 0 and parts[place - 1..].all(part => part.kind == :anchor) { place -= 1 }

      parts.insert(place, Stock.hydrophone.part())
    }
    :duplicate => {
      tab.click("Duplicate")
      parts.insert(at, copy parts[at])
    }
    :move_up => {
      tab.press("alt+up")
      parts.swap(at, max(at - 1, 0))
    }
    :move_down => {
      tab.press("alt+down")
      parts.swap(at, min(at + 1, parts.size - 1))
    }
    :remove => {
      tab.click("Remove")
      _ = parts.remove(at)
    }
    :rename(figure) => {
      enter(tab, at + 1, "name", "Spare {figure}")
      parts[at].name = "Spare {figure}"
    }
    :set_length(figure) => {
      enter(tab, at + 1, "length", "{figure}")
      parts[at].length = Meters(figure)
    }
    :set_weight(figure) => {
      enter(tab, at + 1, "weight", "{figure}")
      parts[at].weight = Kilograms(figure)
    }
    :set_strength(figure) => {
      enter(tab, at + 1, "strength", "{figure}")
      parts[at].strength = figure
    }
    :set_stretch(figure) => if parts[at].kind == :rope {
      enter(tab, at + 1, "stretch", "{figure}")
      parts[at].stretch = Percent(figure)
    }
  }
}

fn expect_shows(tab: BrowserTab, parts: [Part]) {
  expect stored_sheet(tab).stack.rows.map(row => row.part) == parts
  expect read_column(tab, "name") == parts.map(part => part.name)

  var pull = 0
  for at, shown in read_column(tab, "tension") {
    part = parts[at]
    pull -= part.weight.to_int(:down)
      * if part.kind == :rope { part.length.to_int(:down) } else { 1 }
    if parts[at..].all(it => it.kind == :anchor) {
      expect shown == "seabed"
    } else {
      figure = "{pull.with_commas()}.0".replace("-", "−")
      expect shown == if pull > 0 { figure } else { "slack {figure}" }
    }
  }
}

test "after any edits, Undos and Redos, the page agrees with a plain list" {
  set_time_limit(180s)
  var parts: List<Part> = [
    solid(:float, -40),
    rope(2, weight: 1),
    rope(3, weight: 1),
    solid(:release, 30),
    solid(:anchor, 90),
  ]
  var versions: List<List<Part>> = [parts], now = 0
  tab = open_with(parts)
  var seen = tab.stored(:unsent, "mooring")
  for step in draw_steps(each(1, 2, 3, 4, 5, 6)) {
    match step {
      :change(row, change) => if not parts.is_empty() {
        make(change, tab, edit parts, row % parts.size)

        // Swapping two identical parts is a step to undo, though the list can't show it.
        if tab.stored(:unsent, "mooring") != seen {
          versions.truncate(now + 1)
          versions.push(parts)
          now += 1
        }
      }
      :undo => if now > 0 {
        tab.click("Undo")
        now -= 1
        parts = versions[now]
      }
      :redo => if now + 1 < versions.size {
        tab.click("Redo")
        now += 1
        parts = versions[now]
      }
    }

    seen = tab.stored(:unsent, "mooring")
    expect_shows(tab, parts)
    expect (tab.is_enabled("Undo"), tab.is_enabled("Redo")) == (now > 0, now + 1 < versions.size)
  }

  tab.click("Packing list")
  lines = List.filled_by(
    tab.count(css("td .count")),
    at => (tab.texts(css("td .name"))[at], tab.texts(css("td .count"))[at]),
  )
  firsts = List.filled_by(parts.size, at => at).filter(at => not parts[..at].has(parts[at]))
  expect lines.sorted()
    == firsts.map(at => (parts[at].name, "{parts.count(it => it == parts[at])}")).sorted()
}
