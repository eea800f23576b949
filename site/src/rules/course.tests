const hill = Course { sun: 0.0, heights: [0.0, 0.0, 2.0, 1.0, 1.0], bumps: [20.0] }

test "the ground passes through its heights, and is level past the ends" {
  expect hill.length() == 40.0
  expect [-5.0, 10.0, 20.0, 30.0, 40.0, 90.0].map(x => hill.hill_at(x))
    == [0.0, 0.0, 2.0, 1.0, 1.0, 1.0]
}

test "a bump stands on the hill" {
  expect hill.ground_at(20.0) == 2.3 and hill.ground_at(21.0) == hill.hill_at(21.0)
}

test "the ground has no steps" {
  for centimeter in -100..4100 {
    x = F64(centimeter) / 100.0
    expect hill.ground_at(x).is_near(hill.ground_at(x + 0.01), 0.008)
  }
}

test "trees, clouds and sails all cast shade, and only the trees keep still" {
  busy = Course { ..hill, trees: [Tree { x: 5.0 }], clouds: [20.0], windmills: [30.0] }
  (early, late) = (busy.shades_at(0.0), busy.shades_at(1.0))
  expect early.size == 4 + 3 + 4
  for i, shade in early { expect (shade == late[i]) == (i < 4) }
}
