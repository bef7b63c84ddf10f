type Small = Int where 0 <= it <= 6
type Corners { left: Small, bottom: Small, right: Small, top: Small }

fn Corners.rect(self) -> Rect {
  Rect { left: @left, bottom: @bottom, right: @right, top: @top }
}

test "a hole in the middle leaves a frame" {
  frame = without([Rect { left: 0, bottom: 0, right: 30, top: 30 }], Rect {
    left: 10,
    bottom: 10,
    right: 20,
    top: 20,
  })

  expect frame.size == 4
  expect area_of(frame) == 800
}

test "rectangles that only touch don't meet" {
  square = Rect { left: 0, bottom: 0, right: 10, top: 10 }
  expect not square.meets(square.shifted(10, 0))
  expect square.meets(square.shifted(9, 9))
}

test "each point is in exactly one piece, or in none" (drawn: List<Corners>, cut: Corners) {
  (rects, hole) = (drawn.map(corners => corners.rect()), cut.rect())
  region = union(rects)
  (outside, inside) = (without(region, hole), within(region, hole))
  for x in 0..6 {
    for y in 0..6 {
      is_covered = rects.any(rect => rect.has(x, y))
      expect outside.count(piece => piece.has(x, y))
        == if is_covered and not hole.has(x, y) { 1 } else { 0 }
      expect inside.count(piece => piece.has(x, y))
        == if is_covered and hole.has(x, y) { 1 } else { 0 }
    }
  }
}
