import random
import ./helpers { any_project, rect, wall_with }
import ./wall { Height, Width }

type Near = Int where -100 <= it <= 2100
type Mark { x: Near, y: Near }

fn Mark.point(self) -> Point { Point { x: @x, y: @y } }

test "whatever is drawn, placed or resized fits on the wall" (
  width: Width,
  height: Height,
  kind: Kind,
  from: Mark,
  to: Mark,
) {
  wall = Wall(width, height)
  item = drawn(wall, kind, from.point(), to.point())
  expect with_item(wall, placed(wall, kind, from.point())) is not none
  expect with_item(
    wall,
    resized(wall, item, Point { x: item.area.right, y: item.area.bottom }, to.point()),
  ) is not none

  moved =
    dragged(with_item(wall, item) else panic("it doesn't fit"), item, to.point(), from.point())
  expect moved.items[0].area.area() == item.area.area()
}

test "a scene takes its faces along, and stops when one of them meets the edge" {
  wall = wall_with(500, 400, [
    (:scene, rect(100, 100, 300, 300)), (:face, rect(270, 200, 320, 250)),
    (:face, rect(10, 10, 40, 40)),
  ])
  moved = dragged(wall, wall.items[0], Point { x: 150, y: 150 }, Point { x: 500, y: 174 })
  expect moved.items.map(item => item.area)
    == [rect(280, 120, 480, 320), rect(450, 220, 500, 270), rect(10, 10, 40, 40)]
  expect erased(wall, wall.items[0]).items.map(item => item.id) == [3]
}

test "a face belongs to the smallest scene that it's in" {
  wall = wall_with(500, 400, [
    (:scene, rect(100, 100, 200, 200)), (:scene, rect(0, 0, 500, 400)),
    (:face, rect(130, 130, 160, 160)),
  ])
  expect erased(wall, wall.items[1]).items.map(item => item.id) == [1, 3]
  expect [(140, 140), (110, 110), (50, 50)].map(
    ((x, y)) => item_at(wall, Point { x, y }, 20)?.id else 0
  ) == [3, 1, 2]
}

type Crowding = Int where 0 <= it <= 80

test "a thing that the page finds a spot for can be moved or erased without touching any other" (
  seed: u64,
  face_count: Crowding,
  kind: Kind,
) {
  var rng = random.new(seed), wall = copy any_project(seed).wall
  for _ in 0..face_count {
    middle = Point { x: rng.below(wall.width), y: rng.below(wall.height) }
    expect wall.put(placed(wall, :face, middle))
  }

  item = added(wall, kind)
  fuller = with_item(wall, item) else panic("it doesn't fit")
  expect item.kind == kind and erased(fuller, item) == wall

  moved = dragged(fuller, item, Point { x: 0, y: 0 }, Point { x: 2000, y: 2000 })
  expect moved.items[..wall.items.size] == wall.items
}
