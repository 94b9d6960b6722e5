import ./samples { add_set, joined, rope, shackle, solid }

fn ids(stack: Stack) -> List<Int> { stack.rows.map(row => row.id) }

test "a row moves either way, but not off either end" {
  var stack = Stack([rope(1), rope(2), rope(3)])
  stack.move(1, 2)
  expect ids(stack) == [2, 3, 1]
  stack.move(3, 0)
  stack.move(3, -1)
  stack.move(1, 3)
  expect ids(stack) == [3, 2, 1]
}

test "a new row doesn't take the id of one that was removed" {
  var stack = Stack([rope(1), rope(2)])
  stack.remove(2)
  stack.remove(2)
  expect stack.insert(0, rope(3)) == 3
  expect ids(stack) == [3, 1]
}

test "the chosen line is cut for as long as it's below the instrument" {
  chain = Part { ..rope(2), kind: :chain }
  var stack = Stack([solid(:instrument, 5), chain, rope(10), rope(20)])
  expect stack.line_for(0) == 2
  stack.choose_line(1, 4)
  expect stack.line_for(0) == 3
  stack.move(4, 0)
  expect stack.line_for(1) == stack.position(3)
  stack.remove(3)
  expect stack.line_for(1) == stack.position(2)
  stack.remove(2)
  expect stack.line_for(1) is none
}

test "a file with a repeated id isn't read" {
  text = json.encode(Stack([rope(1), rope(2)]))
  expect json.try_decode<Stack>(text) is not none
  expect json.try_decode<Stack>(text.replace(`"id":2`, `"id":1`)) is none
}

test "a change to a row that has gone does nothing" {
  var stack = Stack([rope(1), rope(2), rope(3)])
  stack.remove(2)
  before = copy stack
  stack.move(2, 0)
  stack.set_part(2, rope(9))
  stack.set_desired(2, 9)
  stack.choose_line(2, 3)
  expect stack == before
}

fn sets_of(stack: Stack) -> Text { stack.sets_in_use().map(set => set?.name else "-").join(" ") }

test "nothing goes under the last row or between the anchors at the foot, whatever is chosen" {
  anchor = solid(:anchor, 100)
  var stack = joined([anchor, rope(1), anchor, anchor])
  expect sets_of(stack) == "Plain Plain - -"
  hook = add_set(edit stack, "Hook", [shackle()])
  for id in [3, 4] { stack.choose_under(id, :named(hook)) }

  expect sets_of(stack) == "Plain Plain - -"
  _ = stack.insert(4, rope(1))
  expect sets_of(stack) == "Plain Plain Hook Hook -"
  expect sets_of(joined([anchor, anchor])) == "- -" and sets_of(joined([])) == ""
}

test "a choice goes with its row, and back to Standard when its set is deleted" {
  var stack = joined([rope(1), rope(2), rope(3), rope(4)])
  hook = add_set(edit stack, "Hook", [shackle()])
  stack.choose_under(1, :named(hook))
  stack.choose_under(2, :bare)
  stack.move(1, 2)
  expect sets_of(stack) == "- Plain Hook -"
  stack.delete_set(hook)
  stack.choose_under(2, :named(hook))
  expect sets_of(stack) == "- Plain Plain -"
  stack.delete_set(stack.hardware.standard else panic("it has a standard"))
  expect sets_of(stack) == "- - - -" and stack.hardware.standard is none
}

test "a file whose row has a set that isn't there isn't read" {
  var stack = Stack([rope(1), rope(2)])
  stack.choose_under(1, :named(1))
  text = json.encode(stack)
  expect json.try_decode<Stack>(text) == stack
  expect json.try_decode<Stack>(text.replace(`"named":1`, `"named":7`)) is none
}

test "an earlier sheet has the first set, no standard, and Standard under every row" {
  text = `{"entries":[{"id":1,"part":{json}}],"next_id":2}`.replace(`{json}`, json.encode(rope(1)))
  expect json.try_decode<Stack>(text) == Stack([rope(1)])
}
