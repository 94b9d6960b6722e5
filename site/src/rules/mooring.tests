import ./samples { add_set, fitting, mooring_of, rope, two_instruments }

test "a sheet reads back from its file" {
  expect json.try_decode<Mooring>(json.encode(two_instruments())) == two_instruments()
}

test "a sheet's file has the names and the order that earlier ones have" {
  text = `{"name":"Test","water_depth":500.00,"stack":{"entries":[{"id":1,"part":{"kind":"rope",`
    + `"name":"Rope","length":5.00,"weight":0.000,"strength":2000,"stretch":10.0},"desired":9.00,`
    + `"line_id":1,"under":"bare"}],"hardware":{"sets":[],"next_id":2},"next_id":2},`
    + `"margins":{"strength":3.0,"anchor":1.5,"reserve":25},"packed":[],"accepted":[]}`
  read = read_mooring(text) else panic("it reads")
  expect read.stack.parts() == [rope(5)] and json.encode(read) == text
}

test "a piece's name is tidied as a sheet is read, and is then packed with a row that reads the same" {
  var stack = Stack([fitting("Pear link", 0.1, 1), rope(1)])
  id = add_set(edit stack, "Link", [fitting(" Pear\u{a0}link", 0.1, 1)])
  stack.set_standard(id)
  read = read_mooring(json.encode(mooring_of(stack))) else panic("it reads")
  expect packing_list(read.stack.all_parts()).map(lot => (lot.part.name, lot.count))
    == [("Rope", 1), ("Pear link", 2)]
}
