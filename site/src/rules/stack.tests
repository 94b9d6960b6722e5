import ./samples { rope, solid }

fn ids(stack: Stack) -> List<Int> { stack.entries.map(entry => entry.id) }

test "a row moves either way, but not off either end" {
  var stack = Stack([rope(1), rope(2), rope(3)])
  stack.move(1, 2)
  expect ids(stack) == [2, 3, 1]
  stack.move(3, 0)
  stack.move(3, -1)
  stack.move(1, 3)
  expect ids(stack) == [3, 2, 1]
}

test "a new row doesn't take the id of one that was removed" {
  var stack = Stack([rope(1), rope(2)])
  stack.remove(2)
  stack.remove(2)
  expect stack.insert(0, rope(3)) == 3
  expect ids(stack) == [3, 1]
}

test "the chosen line is cut for as long as it's below the instrument" {
  chain = Part { ..rope(2), kind: :chain }
  var stack = Stack([solid(:instrument, 5), chain, rope(10), rope(20)])
  expect stack.line_for(0) == 2
  stack.choose_line(1, 4)
  expect stack.line_for(0) == 3
  stack.move(4, 0)
  expect stack.line_for(1) == stack.position(3)
  stack.remove(3)
  expect stack.line_for(1) == stack.position(2)
  stack.remove(2)
  expect stack.line_for(1) is none
}

test "a file with a repeated id isn't read" {
  text = json.encode(Stack([rope(1), rope(2)]))
  expect json.try_decode<Stack>(text) is not none
  expect json.try_decode<Stack>(text.replace(`"id":2`, `"id":1`)) is none
}

test "a change to a row that has gone does nothing" {
  var stack = Stack([rope(1), rope(2), rope(3)])
  stack.remove(2)
  before = copy stack
  stack.move(2, 0)
  stack.set_part(2, rope(9))
  stack.set_desired(2, 9)
  stack.choose_line(2, 3)
  expect stack == before
}
