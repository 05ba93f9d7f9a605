import ./notation { at, cells }

fn pressed(kind: Kind, names: Str) -> Sketch {
  var sketch = Sketch { kind }
  for cell in cells(names) { sketch.press(cell) }
  sketch
}

fn dragged(kind: Kind, names: Str) -> List<Cell> {
  path = cells(names)
  var sketch = Sketch { kind, cells: [path[0]] }
  for next in 1..path.size { sketch.sweep(path[next - 1], path[next]) }
  sketch.cells
}

test "a press adds a neighbor, and starts again anywhere else" {
  expect pressed(:cage, "B1 A1 C1").cells == cells("B1 A1 C1")
  expect pressed(:cage, "A1 B1 C2").cells == cells("C2")
  expect pressed(:chain, "A1 B1 C2").cells == cells("A1 B1 C2")
  expect pressed(:given, "A1 B1").cells == cells("B1")
  expect pressed(:region, "A1 B1 C1 A2 B2 C2 C3").cells == cells("A1 B1 C1 A2 B2 C2")
}

test "a quick drag fills in the cells that it skipped" {
  expect dragged(:chain, "D1 A4") == cells("D1 C2 B3 A4")
  expect dragged(:region, "A3 A1 F1") == cells("A3 A2 A1 B1 C1 D1")
  expect dragged(:cage, "A1 C2") == cells("A1")
}

test "dragging back shortens a chain, but lets a cage branch" {
  expect dragged(:chain, "A1 C1 B1 B2") == cells("A1 B1 B2")
  expect dragged(:cage, "A1 C1 B1 B2") == cells("A1 B1 C1 B2")
}

test "dropping a cell never leaves two pieces" {
  var cage = pressed(:cage, "A1 B1 C1"), chain = pressed(:chain, "A1 B1 C1")
  cage.drop(at("B1"))
  chain.drop(at("B1"))
  expect cage.cells == cells("A1 B1 C1") and chain.cells == cells("A1")
  cage.drop(at("A1"))
  expect cage.cells == cells("B1 C1")
}

test "a sketch can become each clue that its cells allow" {
  expect pressed(:cage, "A1").choices().is_empty()
  expect pressed(:cage, "B1 A1").choices().first() == notation.cage(3, "A1 B1")
  expect pressed(:chain, "B1 A1").choices() == [notation.chain("B1 A1")]
  expect pressed(:given, "A1").choices().size == 6
}
