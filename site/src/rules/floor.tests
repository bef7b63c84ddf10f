import ./helpers { rect, wall_with }

fn chancel() -> Wall {
  wall_with(1000, 600, [
    (:step, rect(400, 0, 1000, 20)),
    (:step, rect(500, 0, 700, 40)),
    (:step, rect(700, 0, 980, 40)),
    (:fixture, rect(100, 0, 150, 120)),
    (:off_limits, rect(800, 0, 900, 10)),
  ])
}

test "the highest step is the floor" {
  expect [399, 400, 499, 500, 979, 980].map(x => level_at(chancel(), x)) == [0, 20, 20, 40, 40, 20]
}

test "the floor is level up to a step's edge, and where two of a height meet" {
  expect is_level(chancel(), 380, 400) and is_level(chancel(), 400, 420)
  expect not is_level(chancel(), 390, 410)
  expect is_level(chancel(), 690, 710)
}

test "the painter stands clear of fixtures, forbidden floor and narrow ledges" {
  expect treads(chancel()).map(tread => (tread.left, tread.right, tread.level))
    == [(0, 100, 0), (150, 400, 0), (400, 500, 20), (500, 800, 40), (900, 980, 40)]
}
