// What's selected on the wall, and the changes that are made to it.
import widgets/toasts
import ../document
import ../rules/rect { Rect }
import ../rules/sketch
import ../rules/wall {
  Height, Item, Kind, Wall, Width, least_side, max_height, max_width, min_height, min_width,
}
import ../words { metres, range_advice }

var selected_id: Int? = none

pub live selected = if @selected_id is some(id) { document.project.wall.find(id) } else { none }

pub fn select(id: Int?) { @selected_id = id }

pub fn keep(wall: Wall) { document.change(project => project.wall = wall) }

fn keep_if_it_fits(changed: Wall?, advice: Str) {
  wall = changed else return toasts.show(
    "It has to stay on the wall, and be at least {metres(least_side)} each way. {advice}",
    kind: :warning,
  )

  keep(wall)
}

// For a change that leaves the item where it fits, such as a new name.
pub fn put(item: Item) {
  keep(sketch.with_item(document.settled.wall, item) else panic("it's on the wall"))
}

pub fn set_left(item: Item, left: Int) {
  (wall, now) = (document.settled.wall, item.area.left)
  room = sketch.leeway(wall, item)
  keep_if_it_fits(
    sketch.shifted(wall, item, left - now, 0),
    range_advice(now - room.left, now + room.right),
  )
}

pub fn set_bottom(item: Item, bottom: Int) {
  (wall, now) = (document.settled.wall, item.area.bottom)
  room = sketch.leeway(wall, item)
  keep_if_it_fits(
    sketch.shifted(wall, item, 0, bottom - now),
    range_advice(now - room.down, now + room.up),
  )
}

pub fn set_width(item: Item, width: Int) {
  wall = document.settled.wall
  area = Rect { ..item.area, right: item.area.left + width }
  keep_if_it_fits(
    sketch.with_item(wall, Item { ..item, area }),
    range_advice(least_side, wall.width - area.left),
  )
}

pub fn set_height(item: Item, height: Int) {
  wall = document.settled.wall
  area = Rect { ..item.area, top: item.area.bottom + height }
  keep_if_it_fits(
    sketch.with_item(wall, Item { ..item, area }),
    range_advice(least_side, wall.height - area.bottom),
  )
}

pub fn add(kind: Kind) {
  item = sketch.added(document.settled.wall, kind)
  put(item)
  select(item.id)
}

pub fn erase_selected() {
  item = @selected else return
  keep(sketch.erased(document.settled.wall, item))
  select(none)
}

fn wall_limits() -> Text {
  widths = "{min_width / 100} to {max_width / 100} m"
  heights = "{min_height / 100} to {max_height / 100} m"
  "A wall can be {widths} wide, and {heights} high."
}

pub fn resize_wall(wanted_width: Int, wanted_height: Int) {
  (some(width), some(height)) = (Width.of(wanted_width), Height.of(wanted_height))
    else return toasts.show(wall_limits(), kind: :warning)

  var wall = copy document.settled.wall
  if wall.resize(width, height) is some(outside) {
    return toasts.show(
      "That would leave “{outside.title()}” off the wall. Move it first.",
      kind: :warning,
    )
  }

  keep(wall)
}
