import json
import random
import ./helpers { any_project, rect, wall_with }
import ./wall { Height, Width }

type Near = Int where -100 <= it <= 2100
type Mark { x: Near, y: Near }

fn Mark.point(self) -> Point { Point { x: @x, y: @y } }

test "whatever is drawn, placed or resized fits on the wall" (
  width: Width,
  height: Height,
  kind: Kind,
  from: Mark,
  to: Mark,
) {
  wall = Wall(width, height)
  item = drawn(wall, kind, from.point(), to.point())
  expect with_item(wall, placed(wall, kind, from.point())) is not none
  for handle in handles(item) {
    expect with_item(wall, resized(wall, item, handle, from.point(), to.point())) is not none
  }

  moved =
    dragged(with_item(wall, item) else panic("it doesn't fit"), item, to.point(), from.point())
  expect moved.items[0].area.area() == item.area.area()
}

test "a scene takes its faces along, and stops when one of them meets the edge" {
  wall = wall_with(500, 400, [
    (:scene, rect(100, 100, 300, 300)), (:face, rect(270, 200, 320, 250)),
    (:face, rect(10, 10, 40, 40)),
  ])
  moved = dragged(wall, wall.items[0], Point { x: 150, y: 150 }, Point { x: 500, y: 174 })
  expect moved.items.map(item => item.area)
    == [rect(280, 120, 480, 320), rect(450, 220, 500, 270), rect(10, 10, 40, 40)]
  expect erased(wall, wall.items[0]).items.map(item => item.id) == [3]
}

test "a face belongs to the smallest scene that it's in" {
  wall = wall_with(500, 400, [
    (:scene, rect(100, 100, 200, 200)), (:scene, rect(0, 0, 500, 400)),
    (:face, rect(130, 130, 160, 160)),
  ])
  expect erased(wall, wall.items[1]).items.map(item => item.id) == [1, 3]
  expect [(140, 140), (110, 110), (50, 50)].map(
    ((x, y)) => item_at(wall, Point { x, y }, 20)?.id else 0
  ) == [3, 1, 2]
}

type Crowding = Int where 0 <= it <= 80

test "a thing that the page finds a spot for can be moved or erased without touching any other" (
  seed: u64,
  face_count: Crowding,
  kind: Kind,
) {
  var rng = random.new(seed), wall = copy any_project(seed).wall
  for _ in 0..face_count {
    middle = Point { x: rng.below(wall.width), y: rng.below(wall.height) }
    expect wall.put(placed(wall, :face, middle))
  }

  item = added(wall, kind)
  fuller = with_item(wall, item) else panic("it doesn't fit")
  expect item.kind == kind and erased(fuller, item) == wall

  moved = dragged(fuller, item, Point { x: 0, y: 0 }, Point { x: 2000, y: 2000 })
  expect moved.items[..wall.items.size] == wall.items
}

// A plain model of which scene each face has, from README.md's words.
type Thing { id: Int, kind: Kind, area: Rect, scene: Int? = none }
type Model { things: List<Thing> = [] }

fn Thing.has_middle_in(self, area: Rect) -> Bool {
  area.left <= (@area.left + @area.right) / 2 < area.right
    and area.bottom <= (@area.bottom + @area.top) / 2 < area.top
}

fn Thing.goes_with(self, item: Item) -> Bool {
  @id == item.id or (@scene == item.id and @has_middle_in(item.area))
}

fn Model.join(edit self, id: Int) {
  scenes = @things.filter(thing => thing.kind == :scene).sorted_by(scene => scene.area.area())
  for edit face in @things {
    if face.id == id and face.kind == :face {
      face.scene = scenes.first_where(scene => face.has_middle_in(scene.area))?.id
    }
  }
}

fn Model.draw(edit self, item: Item) {
  for edit face in @things {
    if item.kind == :scene
        and face.kind == :face
        and face.scene is none
        and face.has_middle_in(item.area) {
      face.scene = item.id
    }
  }

  @things.push(Thing { id: item.id, kind: item.kind, area: item.area })
  @join(item.id)
}

fn Model.resize(edit self, item: Item, area: Rect) {
  for edit thing in @things {
    if thing.id == item.id { thing.area = area }
  }

  if area != item.area { @join(item.id) }
}

fn Model.move(edit self, item: Item, across: Int, up: Int) {
  for edit thing in @things {
    if thing.goes_with(item) { thing.area = thing.area.shifted(across, up) }
  }

  if (across, up) != (0, 0) { @join(item.id) }
}

fn Model.erase(edit self, item: Item) {
  @things.retain(thing => not thing.goes_with(item))
  for edit thing in @things {
    if thing.scene == item.id { thing.scene = none }
  }
}

type Deed = draw | shift | drag | resize | erase | rename | reload

// The wall is small, so that things often land on each other, and an erased one's id comes back.
test "through any run of changes, a face moves and goes with its own scene alone" (seed: u64) {
  var rng = random.new(seed), wall = Wall(300, 300), model = Model {}
  for _ in 0..60 {
    [from, to] = List.filled_by(2, _ => Point { x: rng.below(300), y: rng.below(300) })[..]
      else panic("there are two")
    deed: Deed = if wall.items.size < 4 { :draw } else { Deed.all[rng.below(Deed.all.size)] }
    kind = [Kind.scene, Kind.scene, Kind.face, Kind.face, Kind.fixture][rng.below(5)]
    item = if deed == :draw {
      drawn(wall, kind, from, to)
    } else {
      copy wall.items[rng.below(wall.items.size)]
    }

    match deed {
      :draw => {
        wall = with_item(wall, item) else panic("it fits")
        model.draw(item)
      }
      :shift => {
        (across, up) = (rng.between(-2, 2) * 30, rng.between(-1, 1) * 30)
        wall = shifted(wall, item, across, up) else continue
        model.move(item, across, up)
      }
      :drag => {
        wall = dragged(wall, item, from, to)
        area = wall.find(item.id)?.area else panic("it's still there")
        model.move(item, area.left - item.area.left, area.bottom - item.area.bottom)
      }
      :resize => {
        changed = resized(wall, item, Handle { at: from, anchor: from }, from, to)
        wall = with_item(wall, changed) else panic("it fits")
        model.resize(item, changed.area)
      }
      :erase => {
        wall = erased(wall, item)
        model.erase(item)
      }
      :rename => wall = with_item(wall, Item { ..item, name: "New", is_fine: not item.is_fine })
        else panic("it fits")
      :reload => wall = json.try_decode<Wall>(json.encode(wall)) else panic("it reads back")
    }

    expect wall.items.map(each => (each.id, each.area))
      == model.things.map(each => (each.id, each.area))
    expect wall.all(:face).map(face => wall.scene_of(face)?.id)
      == model.things.filter(thing => thing.kind == :face).map(face => face.scene)
  }
}
