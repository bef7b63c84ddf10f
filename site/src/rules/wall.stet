// The wall as the painter draws it: the painting above, and what stands on the floor below.
import json { Json }
import ./rect { Rect, covers, depth_at, within, without }

pub const min_width = 200
pub const max_width = 2000
pub const min_height = 200
pub const max_height = 1200

pub type Width = Int where min_width <= it <= max_width
pub type Height = Int where min_height <= it <= max_height

// Nothing on the wall is narrower or lower than this.
pub const least_side = 10

pub table Kind | label: Str   | is_on_floor: Bool {
  scene        | "Scene"      | false
  face         | "Face"       | false
  step         | "Step"       | true
  fixture      | "Fixture"    | true
  off_limits   | "Off limits" | true
}

// How a scene or a fixture is illustrated. It makes no difference to the plan.
pub table Motif | label: Str         | kind: Kind {
  saints        | "Standing figures" | :scene
  angels        | "Winged angels"    | :scene
  rider         | "Rider"            | :scene
  crosses       | "Crosses"          | :scene
  harag         | "Harag interlace"  | :scene
  chest         | "Chest"            | :fixture
  door          | "Door"             | :fixture
  drum          | "Drum"             | :fixture
}

Kind is Json
Motif is Json

// Only scenes and fixtures use `motif`, only a face uses `is_fine`, and only a scene `is_painted`.
pub data Item is Json {
  key id: Int,
  kind: Kind,
  name: Text,
  area: Rect,
  motif: Motif = :saints,
  is_fine: Bool = true,
  is_painted: Bool = false,
}

pub fn Item.is_fine_face(self) -> Bool { @kind == :face and @is_fine }

pub fn Item.title(self) -> Text {
  if @name.is_blank() { "Unnamed {@kind.label.lower_ascii()}" } else { @name.trim() }
}

// It's the middle that counts, since a face may stick out of its scene.
pub fn Item.is_in(self, area: Rect) -> Bool { area.has(@area.middle_x(), @area.middle_y()) }

fn Item.shifted(self, across: Int, up: Int) -> Item {
  Item { ..self, area: @area.shifted(across, up) }
}

// Whether any of the stretch of floor from `left` to `right` is under this.
pub fn Item.is_over(self, left: Int, right: Int) -> Bool {
  @area.left < right and left < @area.right
}

fn Item.fits(self, width: Int, height: Int) -> Bool {
  0 <= @area.left <= width
    and 0 <= @area.bottom <= height
    and @area.left + least_side <= @area.right <= width
    and @area.bottom + least_side <= @area.top <= height
    and (@area.bottom == 0 or not @kind.is_on_floor)
}

fn has_one(items: [Item], id: Int, kind: Kind) -> Bool {
  items.any(item => item.id == id and item.kind == kind)
}

// `scene_ids` goes from the id of each face that has a scene to the id of that scene.
pub type Wall {
  pub readonly width: Width,
  pub readonly height: Height,
  pub readonly items: List<Item>,
  scene_ids: Map<Int, Int>,
}
  claim every item in @items { item.fits(@width, @height) }
  // allow(slow-guard): A wall has tens of items, which are drawn by hand.
  claim every later in 0..@items.size {
    every earlier in 0..later { @items[earlier].id != @items[later].id }
  }
  // allow(slow-guard): As above.
  claim every face_id, scene_id in @scene_ids {
    has_one(@items, face_id, :face) and has_one(@items, scene_id, :scene)
  }

pub Wall is Json {
  version = 2

  fn upgrade(take old: WallV1) -> Wall {
    var wall = Wall {
      width: old.width,
      height: old.height,
      items: copy old.items,
      scene_ids: Map(),
    }

    for item in old.items {
      if item.kind == :face { wall.join_a_scene(item) }
    }

    wall
  }
}

// A wall as it was saved before a face remembered its scene.
type WallV1 { width: Width, height: Height, items: List<Item> }
  claim every item in @items { item.fits(@width, @height) }
  // allow(slow-guard): A wall has tens of items, which are drawn by hand.
  claim every later in 0..@items.size {
    every earlier in 0..later { @items[earlier].id != @items[later].id }
  }

pub WallV1 is Json

pub fn Wall.new(width: Width, height: Height) -> Wall {
  Wall { width, height, items: [], scene_ids: Map() }
}

pub fn Wall.bounds(self) -> Rect { Rect { left: 0, bottom: 0, right: @width, top: @height } }
pub fn Wall.find(self, id: Int) -> Item? { @items.first_where(item => item.id == id) }
pub fn Wall.all(self, kind: Kind) -> List<Item> { @items.filter(item => item.kind == kind) }

// A fixture or a step hides the wall inside its rectangle, however it's illustrated.
pub spec fn hides(item: Item, x: Int, y: Int) -> Bool {
  item.kind is :fixture | :step and item.area.has(x, y)
}

pub spec fn is_hidden(wall: Wall, x: Int, y: Int) -> Bool {
  any item in wall.items { hides(item, x, y) }
}

pub spec fn is_in_full_view(wall: Wall, area: Rect) -> Bool {
  every x: Int, y: Int { not (area.has(x, y) and is_hidden(wall, x, y)) }
}

// The things that hide some of an area.
pub fn Wall.hiders_of(self, area: Rect) -> List<Item> {
  claim every item: Item {
    result.has(item)
      == (@items.has(item) and any x: Int, y: Int { area.has(x, y) and hides(item, x, y) })
  }

  claim result.is_empty() == is_in_full_view(self, area)

  @items.filter(item => item.is_in_front_of(area))
}

pub fn Item.is_in_front_of(self, area: Rect) -> Bool {
  claim result == any x: Int, y: Int { area.has(x, y) and hides(self, x, y) }

  shared = @area.overlap(area)
  is_in_front = @kind is :fixture | :step and not shared.is_empty()
  prove if is_in_front {
    area.has(shared.left, shared.bottom) and hides(self, shared.left, shared.bottom)
  }

  is_in_front
}

// An area in pieces that don't overlap.
pub data Sight { in_view: List<Rect>, hidden: List<Rect> }

pub fn Wall.sight_of(self, area: Rect) -> Sight {
  claim every x: Int, y: Int {
    covers(result.in_view, x, y) == (area.has(x, y) and not is_hidden(self, x, y))
  }

  claim every x: Int, y: Int {
    covers(result.hidden, x, y) == (area.has(x, y) and is_hidden(self, x, y))
  }

  claim every x: Int, y: Int {
    depth_at(result.in_view, x, y) + depth_at(result.hidden, x, y)
      == if area.has(x, y) { 1 } else { 0 }
  }

  claim if not area.is_empty() {
    every piece in result.in_view { not piece.is_empty() }
  }

  claim every piece in result.hidden { not piece.is_empty() }

  var in_view: List<Rect> = [area], hidden = List<Rect>()
  for at, item in @items {
    invariant every x: Int, y: Int {
      covers(in_view, x, y)
        == (area.has(x, y) and not any other in @items[..at] { hides(other, x, y) })
    }

    if not item.is_in_front_of(area) { continue }
    hidden.append(within(in_view, item.area))
    in_view = without(in_view, item.area)
  }

  Sight { in_view, hidden }
}

pub spec fn Wall.scene_id_of(self, face: Item) -> Int? { @scene_ids.get(face.id) }

// The scene that a face belongs to, which may since have been moved or resized away from it.
pub fn Wall.scene_of(self, face: Item) -> Item? { @find(try @scene_ids.get(face.id)) }

// Whether `other` is moved or erased when `item` is.
pub fn Wall.goes_with(self, other: Item, item: Item) -> Bool {
  other.id == item.id or (@scene_ids.get(other.id) == item.id and other.is_in(item.area))
}

// A fine face does, unless its own scene is ticked and has its middle.
pub spec fn needs_a_place(item: Item, wall: Wall) -> Bool {
  item.kind == :face and item.is_fine and not any scene in wall.items {
    wall.scene_id_of(item) == scene.id
      and scene.is_painted
      and scene.area.has(
        (item.area.left + item.area.right) / 2,
        (item.area.bottom + item.area.top) / 2,
      )
  }
}

pub fn Wall.scenes_left(self) -> List<Item> {
  @items.filter(item => item.kind == :scene and not item.is_painted)
}

pub fn Wall.faces_left(self) -> List<Item> {
  claim result == @items.filter(item => needs_a_place(item, self))

  @items.filter(item => item.is_fine_face() and not @is_painted_with_its_scene(item))
}

pub fn Wall.is_painted_with_its_scene(self, face: Item) -> Bool {
  @scene_of(face) is some(scene) and scene.is_painted and face.is_in(scene.area)
}

pub fn Wall.unused_id(self) -> Int {
  var id = 1
  while @items.any(item => item.id == id) { id += 1 }
  id
}

// Adds an item, or replaces the one with its id. Returns false if it doesn't fit on the wall.
pub fn Wall.put(edit self, item: Item) -> Bool {
  claim result == item.fits(@width, @height)
  claim if result { @items.has(item) } else { identical(self, old self) }
  claim every other in old @items { other.id == item.id or @items.has(other) }

  // A scene that's changed neither gains nor loses a face.
  claim if item.kind == :scene and has_one(old @items, item.id, :scene) {
    identical(@scene_ids, old @scene_ids)
  }

  if not item.fits(@width, @height) { return false }
  match @items.find_where(other => other.id == item.id and other.kind == item.kind) {
    some(at) => {
      is_moved = @items[at].area != item.area
      @items[at] = item
      if item.kind == :face and is_moved { @join_a_scene(item) }
    }
    none => {
      @remove(item.id)
      @items.push(item)
      if item.kind == :face { @join_a_scene(item) }
      if item.kind == :scene { @take_in_loose_faces(item) }
    }
  }

  true
}

// A face joins the smallest scene that it's in, or none. An upgrade calls this, so it mustn't
// panic.
fn Wall.join_a_scene(edit self, face: Item) {
  proved require face.kind == :face and @items.has(face)
  claim identical(self, Wall { ..old self, scene_ids: @scene_ids })
  claim never panics

  around = @items.filter(item => item.kind == :scene and face.is_in(item.area))
  prove every scene in around {
    0 < scene.area.width() <= 2000 and 0 < scene.area.height() <= 1200
  }

  match around.min_by(scene => scene.area.area()) {
    some(scene) => @scene_ids[face.id] = scene.id
    none => _ = @scene_ids.swap_remove(face.id)
  }
}

fn Wall.take_in_loose_faces(edit self, scene: Item) {
  proved require scene.kind == :scene and @items.has(scene)
  claim identical(self, Wall { ..old self, scene_ids: @scene_ids })

  for face in @items {
    if face.kind == :face and face.is_in(scene.area) and not @scene_ids.has(face.id) {
      @scene_ids[face.id] = scene.id
    }
  }
}

// Moves an item with all that goes with it. Returns false if any of that would leave the wall.
pub fn Wall.shift(edit self, item: Item, across: Int, up: Int) -> Bool {
  claim result or identical(self, old self)
  claim if item.kind == :scene { identical(@scene_ids, old @scene_ids) }
  claim if item.kind == :scene and result {
    @items == (old @items).map(other => if (old self).goes_with(other, item) {
      other.shifted(across, up)
    } else {
      other
    })
  }

  if item.kind != :scene { return @put(item.shifted(across, up)) }

  // The faces that are carried along keep their scene, whichever other they land in.
  moved =
    @items.map(other => if @goes_with(other, item) { other.shifted(across, up) } else { other })
  if not moved.all(other => other.fits(@width, @height)) { return false }
  @items = moved
  true
}

// A scene's faces are left with none, even if another scene is later given its id.
pub fn Wall.remove(edit self, id: Int) {
  claim every item: Item {
    @items.has(item) == ((old @items).has(item) and item.id != id)
  }

  claim (@width, @height) == (old @width, old @height)

  at = @items.find_where(item => item.id == id) else return
  @scene_ids.retain((face_id, scene_id) => face_id != id and scene_id != id)
  _ = @items.remove(at)
}

// Changes nothing, and returns the item, if one would be left outside the wall.
pub fn Wall.resize(edit self, width: Width, height: Height) -> Item? {
  if @items.first_where(item => not item.fits(width, height)) is some(item) { return item }
  @width = width
  @height = height
  none
}
