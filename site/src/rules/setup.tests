import ./helpers { kit_with, long_bay, rect, wall_with }
import ./tower { Bay, Rung }

fn bare_wall() -> Wall { Wall(1000, 800) }
fn fault_on(wall: Wall, tower: Tower) -> Fault? { fault_in(tower, wall, kit_with([])) }

test "the parts of a tower with two bays" {
  tower = Tower {
    left: 50,
    bays: [Bay { span: :long, rungs: [3, 7] }, Bay { span: :short, rungs: [5] }],
  }

  setup = erect(tower, bare_wall(), kit_with([]))

  // The top guardrail is at 4.5 m, so each of three legs is 2 + 2 + 1 m.
  expect Part.all.map(part => setup.needs(part)) == [6, 3, 6, 3, 3, 2, 1, 2, 1]
  expect (setup.top_level(), setup.frame_top(), tower.legs()) == (350, 500, [50, 300, 450])
}

test "one too few of any part refuses a tower" (part: Part) {
  tower = Tower {
    left: 50,
    bays: [Bay { span: :long, rungs: [7] }, Bay { span: :short, rungs: [5] }],
  }

  needed = erect(tower, bare_wall(), kit_with([])).needs(part)
  var exact = kit_with([(:tall_frame, 6), (:short_frame, 3)])
  exact.counts[part] = needed
  expect fault_in(tower, bare_wall(), exact) is none
  exact.counts[part] = needed - 1
  expect fault_in(tower, bare_wall(), exact) is some(:short_of(_, _, _))
}

type Few = Int where 0 <= it <= 14

test "frames are found whenever any stack of them would do" (rung: Rung, tall: Few, short: Few) {
  fault = fault_in(
    long_bay(50, [rung]),
    Wall(1000, 1200),
    kit_with([(:tall_frame, tall), (:short_frame, short)]),
  )
  var is_possible = false
  for tall_lifts in 0..=tall / 2 {
    for short_lifts in 0..=short / 2 {
      if rung * 50 + 100 <= tall_lifts * 200 + short_lifts * 100 <= 1200 { is_possible = true }
    }
  }

  expect (fault is none) == is_possible
}

test "a tower can't stand on forbidden floor, or bridge it" {
  wall = wall_with(1000, 800, [(:off_limits, rect(400, 0, 500, 10))])
  expect fault_on(wall, long_bay(140, [4])) is none
  expect fault_on(wall, long_bay(510, [4])) is none
  for left in [150, 320, 500] {
    expect fault_on(wall, long_bay(left, [4])) == :off_limits("Off limits 1")
  }
}

test "a bay straddles a fixture if its platform clears it" {
  wall = wall_with(1000, 800, [(:fixture, rect(400, 0, 500, 150))])
  expect fault_on(wall, long_bay(320, [4])) is none
  expect fault_on(wall, long_bay(320, [3])) == :platform_hits("Fixture 1")
  expect fault_on(wall, long_bay(500, [4])) == :foot_on("Fixture 1")
}

test "jacks make up a low step, but not a high one or its edge" {
  wall = wall_with(1000, 800, [(:step, rect(0, 0, 200, 60)), (:step, rect(800, 0, 1000, 70))])
  expect erect(long_bay(100, [4]), wall, kit_with([])).top_level() == 260
  expect fault_on(wall, long_bay(200, [4])) == :foot_on_edge
  expect fault_on(wall, long_bay(600, [4])) == :too_uneven
}

test "a tower stays inside the wall, and leaves room to stand" {
  expect fault_on(bare_wall(), long_bay(10, [10, 14])) is none
  expect fault_on(bare_wall(), long_bay(0, [4])) == :past_the_wall
  expect fault_on(bare_wall(), long_bay(750, [4])) == :past_the_wall
  expect fault_on(bare_wall(), long_bay(10, [15])) == :too_tall
  expect fault_on(bare_wall(), long_bay(10, [7, 4])) == :no_headroom
  expect fault_on(bare_wall(), long_bay(10, [])) == :no_platform
}

test "a new platform takes the place of one that's too near" {
  expect long_bay(10, [2, 8]).with_platform(0, 6) == long_bay(10, [2, 6])
}
