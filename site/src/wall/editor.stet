// What's selected on the wall, and the changes that are made to it.
import widgets/toasts
import ../document
import ../rules/sketch
import ../rules/wall { Height, Item, Kind, Wall, Width, least_side }
import ../words { metres }

var selected_id: Int? = none

pub live selected = if @selected_id is some(id) { document.project.wall.find(id) } else { none }

pub fn select(id: Int?) { @selected_id = id }

pub fn keep(wall: Wall) { document.change(project => project.wall = wall) }

fn keep_if_it_fits(changed: Wall?) {
  wall = changed else return toasts.show(
    "It has to stay on the wall, and be at least {metres(least_side)} each way.",
    kind: :warning,
  )

  keep(wall)
}

pub fn put(item: Item) {
  keep_if_it_fits(sketch.with_item(document.settled.wall, item))
}

pub fn shift(item: Item, across: Int, up: Int) {
  keep_if_it_fits(sketch.shifted(document.settled.wall, item, across, up))
}

pub fn add(kind: Kind) {
  item = sketch.added(document.settled.wall, kind)
  put(item)
  select(item.id)
}

pub fn erase_selected() {
  item = @selected else return
  keep(sketch.erased(document.settled.wall, item))
  select(none)
}

pub fn resize_wall(wanted_width: Int, wanted_height: Int) {
  (some(width), some(height)) = (Width.of(wanted_width), Height.of(wanted_height))
    else return toasts.show("A wall can be 2 to 20 m wide, and 2 to 12 m high.", kind: :warning)

  var wall = copy document.settled.wall
  if wall.resize(width, height) is some(outside) {
    return toasts.show(
      "That would leave “{outside.title()}” off the wall. Move it first.",
      kind: :warning,
    )
  }

  keep(wall)
}
