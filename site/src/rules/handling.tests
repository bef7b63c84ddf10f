import ./helpers { kit_with, long_bay }
import ./setup as setups { erect }
import ./wall { Wall }

fn dragged_to(x: Int, y: Int) -> Tower {
  setup = erect(long_bay(100, [6]), Wall(995, 1200), kit_with([]))
  dragged(setup, Point { x: 200, y: 300 }, Point { x, y }, 995)
}

test "a tower that's dragged too far stops at the end of the wall" {
  expect [dragged_to(-50, 300).left, dragged_to(1100, 300).left] == [10, 730]
}

test "a platform that's dragged too far stops at the first or the last rung" {
  expect dragged_to(200, -40) == long_bay(100, [1])
  expect dragged_to(200, 1300) == long_bay(100, [24])
}
