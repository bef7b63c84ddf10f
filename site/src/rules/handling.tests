import ./helpers { kit_with, long_bay, project_with }
import ./schedule as schedules { schedule_for }
import ./setup as setups { erect }
import ./wall { Wall }

fn dragged_to(x: Int, y: Int) -> Tower {
  setup = erect(long_bay(100, [6]), Wall(995, 1200), kit_with([]))
  dragged(setup, Point { x: 200, y: 300 }, Point { x, y }, 995)
}

test "a tower that's dragged too far stops at the end of the wall" {
  expect [dragged_to(-50, 300).left, dragged_to(1100, 300).left] == [10, 730]
}

test "a platform that's dragged too far stops at the first or the last rung" {
  expect dragged_to(200, -40) == long_bay(100, [1])
  expect dragged_to(200, 1300) == long_bay(100, [24])
}

test "the painter is only shown reaching what the chosen stage reaches" {
  project = project_with(Wall(1000, 800), kit_with([]), [long_bay(100, [8]), long_bay(100, [4])])
  poses = [0, 1, 2].map(stage => pose_for(schedule_for(project), stage, project, Point {
    x: 200,
    y: 300,
  }))

  expect poses.map(pose => pose?.feet.y) == [none, 200, none]
}
