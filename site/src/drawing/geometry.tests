import /site/src/rules/notation { at, cells }

test "an outline stays inside its cells, round outer and inner corners" {
  expect points_text(outline(cells("B1"), 10)) == "190,10 190,90 110,90 110,10"
  expect points_text(outline(cells("A2 B2 A1"), 10)) == "90,10 90,110 190,110 190,190 10,190 10,10"
  expect points_text(outline(cells("A1 C1 A2 B2 C2"), 0))
    == "100,0 100,100 200,100 200,0 300,0 300,200 0,200 0,0"
}

fn reached(x: Int, y: Int) -> Cell? {
  cell_reached(F64(x + margin) / F64(picture_size), F64(y + margin) / F64(picture_size))
}

test "a drag reaches the middle of a cell, but not its corners or the margin" {
  expect reached(150, 250) == at("B3") and reached(590, 550) == at("F6")
  expect reached(105, 205) is none and reached(-10, 50) is none and reached(700, 50) is none
}
