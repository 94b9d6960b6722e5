// Moving a row by dragging its grip. Nothing changes until the drop.
import icons { Icon }
import page
import extra/sortable/dragging
import ./commands
import ./rules/survey { Row }
import ./sheet

data Carry { id: Int, to: Size? = none }

var carried: Carry? = none

live drag = dragging.drag<Int>(
  on.lift: @carried = Carry { id: value },
  on.follow: aim(),
  on.drop: put_down(),
  on.cancel: @carried = none,
)

task cancel_on_escape {
  run while @carried is not none

  await Window.wait_for_key("Escape")
  @drag.stop()
  @carried = none
}

// Aims at the nearest of the rows that are drawn.
fn aim() {
  id = @carried?.id else return
  y = @drag.pointer.y
  distances = sheet.results.rows.filter_map(row => {
    box = try page.rect("#grip-{row.id}")
    some((row.at, (box.y + box.height / 2.0 - y).abs().to_int_clamped(0, 1_000_000)))
  })

  @carried = Carry { id, to: distances.min_by(it => it.1)?.0 }
}

fn put_down() {
  carry = @carried.take() else return
  if carry.to is some(to) { commands.move(carry.id, to) }
}

pub view Grip(row: Row) {
  from = if @carried is some(carry) {
    sheet.current.stack.position(carry.id) else row.at
  } else {
    row.at
  }

  is_target = @carried is some(carry) and carry.to == row.at

  <span
    class="grip screen-only"
    id="grip-{row.id}"
    role="presentation"
    class.lifted={@carried?.id == row.id}
    class.above={is_target and row.at < from}
    class.below={is_target and row.at > from}
    on.pointerdown={
      // Otherwise the grid would select a block of cells as the pointer moved.
      if @drag.begin(row.id, event.handle, on_handle: true) { event.prevent_default() }
    }
  >
    <Icon name={icons.grip_vertical}/>
  </span>
}
