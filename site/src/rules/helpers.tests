import ./rect { Rect }
import ./wall { Height, Item, Kind, Wall, Width }

pub fn rect(left: Int, bottom: Int, right: Int, top: Int) -> Rect {
  Rect { left, bottom, right, top }
}

// The items get the ids 1, 2 and so on.
pub fn wall_with(width: Width, height: Height, items: [(Kind, Rect)]) -> Wall {
  var made = Wall(width, height)
  for i, (kind, area) in items {
    if not made.put(Item { id: i + 1, kind, name: "{kind.label} {i + 1}", area }) {
      panic("it doesn't fit")
    }
  }

  made
}
