// Drawing on the wall. What's drawn snaps to a grid, and is kept inside the wall.
import ./rect { Point, Rect }
import ./wall { Item, Kind, Motif, Wall, least_side }

const grid = 10

fn snap(cm: Int) -> Int { (cm + grid / 2).floor_div(grid) * grid }

table usual_size(kind: Kind) -> (Int, Int) {
  :scene      => (200, 200)
  :face       => (40, 50)
  :step       => (200, 20)
  :fixture    => (80, 100)
  :off_limits => (100, least_side)
}

// The stretch between two marks, widened if it has to be, and inside 0 to `limit`.
fn stretch(first: Int, second: Int, limit: Int) -> (Int, Int) {
  low = min(first, second).clamp(0, limit - least_side)
  (low, max(first, second).clamp(low + least_side, limit))
}

// What stands on the floor reaches down to it, and forbidden floor has no height to speak of.
fn between(wall: Wall, kind: Kind, first: Point, second: Point) -> Rect {
  (left, right) = stretch(first.x, second.x, wall.width)
  (bottom, top) = match kind {
    :scene | :face => stretch(first.y, second.y, wall.height)
    :step | :fixture => stretch(0, max(first.y, second.y), wall.height)
    :off_limits => (0, least_side)
  }

  Rect { left, bottom, right, top }
}

fn snapped(point: Point) -> Point { Point { x: snap(point.x), y: snap(point.y) } }

fn new_item(wall: Wall, kind: Kind, area: Rect) -> Item {
  var number = wall.all(kind).size + 1
  while wall.items.any(item => item.name == "{kind.label} {number}") { number += 1 }
  motif = Motif.all.first_where(each => each.kind == kind) else :saints
  Item { id: wall.unused_id(), kind, name: "{kind.label} {number}", area, motif }
}

// A new item that's dragged out from corner to corner.
pub fn drawn(wall: Wall, kind: Kind, from: Point, to: Point) -> Item {
  new_item(wall, kind, between(wall, kind, snapped(from), snapped(to)))
}

// A new item of the usual size, with its middle as near a point as the wall allows.
pub fn placed(wall: Wall, kind: Kind, middle: Point) -> Item {
  (width, height) = usual_size(kind)
  left = snap(middle.x - width / 2).clamp(0, wall.width - width)
  bottom = if kind.is_on_floor {
    0
  } else {
    snap(middle.y - height / 2).clamp(0, wall.height - height)
  }

  new_item(wall, kind, Rect { left, bottom, right: left + width, top: bottom + height })
}

// A new item for someone who hasn't pointed at a place for it, as near the middle as it can be. A
// scene keeps clear of the faces, so that it takes none, and is made smaller if it has to be.
pub fn added(wall: Wall, kind: Kind) -> Item {
  usual = placed(wall, kind, Point { x: wall.width / 2, y: wall.height / 2 })
  if kind != :scene { return usual }

  var side = usual.area.width()
  while side >= least_side {
    nearest = squares_without_a_face(wall, side).min_by(area => {
      (area.middle_x() - usual.area.middle_x()).abs()
        + (area.middle_y() - usual.area.middle_y()).abs()
    })

    if nearest is some(area) { return Item { ..usual, area } }
    side = side / 2 / grid * grid
  }

  // There's a face in every square of the grid.
  usual
}

fn squares_without_a_face(wall: Wall, side: Int) -> List<Rect> {
  faces = wall.all(:face)
  var squares = List<Rect>()
  for left in 0..=wall.width - side by grid {
    for bottom in 0..=wall.height - side by grid {
      square = Rect { left, bottom, right: left + side, top: bottom + side }
      if not faces.any(face => face.is_in(square)) { squares.push(square) }
    }
  }

  squares
}

// An item with one corner dragged as far as the pointer, which needn't have been right on it.
pub fn resized(wall: Wall, item: Item, handle: Handle, from: Point, to: Point) -> Item {
  corner = Point { x: handle.at.x + snap(to.x - from.x), y: handle.at.y + snap(to.y - from.y) }
  if corner == handle.at { return item }
  Item { ..item, area: between(wall, item.kind, handle.anchor, corner) }
}

pub fn with_item(wall: Wall, item: Item) -> Wall? {
  var changed = wall
  if changed.put(item) { changed } else { none }
}

// A scene takes its faces along. It's none if any of them would leave the wall.
pub fn shifted(wall: Wall, item: Item, across: Int, up: Int) -> Wall? {
  var changed = wall
  if changed.shift(item, across, up) { changed } else { none }
}

// How far an item can be shifted each way before it, or a face that it takes along, leaves the
// wall.
pub data Leeway { left: Int, right: Int, down: Int, up: Int }

pub fn leeway(wall: Wall, item: Item) -> Leeway {
  claim result.left >= 0 and result.right >= 0 and result.down >= 0 and result.up >= 0

  var room = Leeway { left: wall.width, right: wall.width, down: wall.height, up: wall.height }
  for moving in wall.items.filter(other => wall.goes_with(other, item)) {
    room.left = min(room.left, moving.area.left)
    room.right = min(room.right, wall.width - moving.area.right)
    room.down = min(room.down, moving.area.bottom)
    room.up = min(room.up, wall.height - moving.area.top)
  }

  room
}

// Like `shifted`, but it snaps, and stops at the edges of the wall.
pub fn dragged(wall: Wall, item: Item, from: Point, to: Point) -> Wall {
  room = leeway(wall, item)
  across = snap(to.x - from.x).clamp(-room.left, room.right)
  up = if item.kind.is_on_floor { 0 } else { snap(to.y - from.y).clamp(-room.down, room.up) }
  shifted(wall, item, across, up) else panic("it was kept inside the wall")
}

pub fn erased(wall: Wall, item: Item) -> Wall {
  claim every other in wall.items { result.items.has(other) == not wall.goes_with(other, item) }

  var changed = wall
  for at, other in wall.items {
    invariant every i, each in wall.items {
      changed.items.has(each) == not (i < at and wall.goes_with(each, item))
    }

    if wall.goes_with(other, item) { changed.remove(other.id) }
  }

  changed
}

// However the painter moves, resizes or erases a scene, a face that isn't its own stays as it is.
// So does one of its own whose middle is outside it.
pub proof fn a_scene_leaves_other_faces_alone(
  wall: Wall,
  scene: Item,
  face: Item,
  area: Rect,
  from: Point,
  to: Point,
) {
  require wall.items.has(scene) and scene.kind == :scene
  require wall.items.has(face) and face.kind == :face
  require wall.scene_id_of(face) != scene.id
    or not scene.area.has(
      (face.area.left + face.area.right) / 2,
      (face.area.bottom + face.area.top) / 2,
    )
  claim if shifted(wall, scene, to.x, to.y) returns some(changed) { changed.items.has(face) }
  claim if dragged(wall, scene, from, to) returns changed { changed.items.has(face) }
  claim if with_item(wall, Item { ..scene, area }) returns some(changed) { changed.items.has(face) }
  claim if erased(wall, scene) returns changed { changed.items.has(face) }
}

// Wherever an item or its corner is picked up, it's as it was if the pointer comes back there.
pub proof fn a_drag_and_back_changes_nothing(wall: Wall, item: Item, handle: Handle, point: Point) {
  require wall.items.has(item)
  claim if dragged(wall, item, point, point) returns changed { identical(changed, wall) }
  claim if resized(wall, item, handle, point, point) returns changed { changed == item }
}

// Forbidden floor is drawn in the ground, so that's where it's picked up.
pub fn outline_of(item: Item, ground_depth: Int) -> Rect {
  if item.kind == :off_limits {
    Rect { ..item.area, bottom: -ground_depth, top: 0 }
  } else {
    item.area
  }
}

// The smallest item under a point, so that a large one never hides a small one.
pub fn item_at(wall: Wall, point: Point, ground_depth: Int) -> Item? {
  wall.items
    .filter(item => outline_of(item, ground_depth).has(point.x, point.y))
    .min_by(item => item.area.area())
}

// A corner that an item is resized by, and the opposite one, which stays put.
pub data Handle { at: Point, anchor: Point }

pub fn handles(item: Item) -> List<Handle> {
  area = item.area
  heights: List<(Int, Int)> = match item.kind {
    :scene | :face => [(area.top, area.bottom), (area.bottom, area.top)]
    :step | :fixture => [(area.top, 0)]
    :off_limits => [(0, 0)]
  }

  heights.flat_map(((y, other_y)) => [
    Handle { at: Point { x: area.left, y }, anchor: Point { x: area.right, y: other_y } },
    Handle { at: Point { x: area.right, y }, anchor: Point { x: area.left, y: other_y } },
  ])
}

// The middle of an item is always left for moving it by, however small it is.
pub fn handle_near(item: Item, point: Point, distance: Int) -> Handle? {
  across = min(distance, item.area.width() / 3)
  handles(item)
    .filter(
      handle => (handle.at.x - point.x).abs() <= across
        and (handle.at.y - point.y).abs() <= distance
    )
    .min_by(handle => (handle.at.y - point.y).abs())
}
