// The wall as the painter draws it: the painting above, and what stands on the floor below.
import json { Json }
import ./rect { Rect }

pub type Width = Int where 200 <= it <= 2000
pub type Height = Int where 200 <= it <= 1200

// Nothing on the wall is narrower or lower than this.
pub const least_side = 10

pub table Kind | label: Str   | is_on_floor: Bool {
  scene        | "Scene"      | false
  face         | "Face"       | false
  step         | "Step"       | true
  fixture      | "Fixture"    | true
  off_limits   | "Off limits" | true
}

// How a scene or a fixture is illustrated. It makes no difference to the plan.
pub table Motif | label: Str         | kind: Kind {
  saints        | "Standing figures" | :scene
  angels        | "Winged angels"    | :scene
  rider         | "Rider"            | :scene
  crosses       | "Crosses"          | :scene
  harag         | "Harag interlace"  | :scene
  chest         | "Chest"            | :fixture
  door          | "Door"             | :fixture
  drum          | "Drum"             | :fixture
}

Kind is Json
Motif is Json

// Only scenes and fixtures use `motif`, and only a face uses `is_fine`.
pub data Item is Json {
  key id: Int,
  kind: Kind,
  name: Text,
  area: Rect,
  motif: Motif = :saints,
  is_fine: Bool = true,
}

pub fn Item.is_fine_face(self) -> Bool { @kind == :face and @is_fine }

pub fn Item.title(self) -> Text {
  if @name.is_blank() { "Unnamed {@kind.label.lower_ascii()}" } else { @name.trim() }
}

// It's the middle that counts, since a face may stick out of its scene.
pub fn Item.is_in(self, area: Rect) -> Bool { area.has(@area.middle_x(), @area.middle_y()) }

// Whether any of the stretch of floor from `left` to `right` is under this.
pub fn Item.is_over(self, left: Int, right: Int) -> Bool {
  @area.left < right and left < @area.right
}

fn Item.fits(self, width: Int, height: Int) -> Bool {
  0 <= @area.left <= width
    and 0 <= @area.bottom <= height
    and @area.left + least_side <= @area.right <= width
    and @area.bottom + least_side <= @area.top <= height
    and (@area.bottom == 0 or not @kind.is_on_floor)
}

pub type Wall {
  pub readonly width: Width,
  pub readonly height: Height,
  pub readonly items: List<Item>,
}
  claim every item in @items { item.fits(@width, @height) }
  // allow(slow-guard): A wall has tens of items, which are drawn by hand.
  claim every later in 0..@items.size {
    every earlier in 0..later { @items[earlier].id != @items[later].id }
  }

pub Wall is Json

pub fn Wall.new(width: Width, height: Height) -> Wall { Wall { width, height, items: [] } }

pub fn Wall.bounds(self) -> Rect { Rect { left: 0, bottom: 0, right: @width, top: @height } }
pub fn Wall.find(self, id: Int) -> Item? { @items.first_where(item => item.id == id) }
pub fn Wall.all(self, kind: Kind) -> List<Item> { @items.filter(item => item.kind == kind) }

// A fixture or a step hides the wall inside its rectangle, however it's illustrated.
pub spec fn hides(item: Item, x: Int, y: Int) -> Bool {
  item.kind is :fixture | :step and item.area.has(x, y)
}

pub spec fn is_hidden(wall: Wall, x: Int, y: Int) -> Bool {
  any item in wall.items { hides(item, x, y) }
}

pub spec fn is_in_full_view(wall: Wall, area: Rect) -> Bool {
  every x: Int, y: Int { not (area.has(x, y) and is_hidden(wall, x, y)) }
}

// A face belongs to the smallest scene that it's in.
pub fn Wall.scene_of(self, face: Item) -> Item? {
  @all(:scene).filter(scene => face.is_in(scene.area)).min_by(scene => scene.area.area())
}

pub fn Wall.unused_id(self) -> Int {
  var id = 1
  while @items.any(item => item.id == id) { id += 1 }
  id
}

// Adds an item, or replaces the one with its id. Returns false if it doesn't fit on the wall.
pub fn Wall.put(edit self, item: Item) -> Bool {
  claim if result { @items.has(item) } else { identical(self, old self) }

  if not item.fits(@width, @height) { return false }
  match @items.find_where(other => other.id == item.id) {
    some(at) => @items[at] = item
    none => @items.push(item)
  }

  true
}

pub fn Wall.remove(edit self, id: Int) {
  at = @items.find_where(item => item.id == id) else return
  _ = @items.remove(at)
}

// Changes nothing, and returns the item, if one would be left outside the wall.
pub fn Wall.resize(edit self, width: Width, height: Height) -> Item? {
  if @items.first_where(item => not item.fits(width, height)) is some(item) { return item }
  @width = width
  @height = height
  none
}
