fn at(x: F64, y: F64) -> PointerEvent { PointerEvent { x, y, width: 200.0, height: 36.0 } }

test "a press counts wherever it ends on its button, but not past any edge" {
  expect ends_on_button(at(1.0, 1.0), at(199.0, 35.0))
  for (x, y) in [(-1.0, 1.0), (1.0, -1.0), (201.0, 1.0), (1.0, 37.0)] {
    expect not ends_on_button(at(1.0, 1.0), at(x, y))
  }
}

test "a tap that just missed counts, unless it slides away" {
  expect ends_on_button(at(50.0, 41.0), at(51.0, 42.0))
  expect not ends_on_button(at(50.0, 41.0), at(90.0, 41.0))
}
