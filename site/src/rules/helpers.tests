import ./project { Project }
import ./reach { Painter }
import ./kit { Count, Kit, Part }
import ./tower { Bay, Position, Rung, Tower }
import ./rect { Rect }
import ./wall { Height, Item, Kind, Wall, Width }

pub fn rect(left: Int, bottom: Int, right: Int, top: Int) -> Rect {
  Rect { left, bottom, right, top }
}

// The items get the ids 1, 2 and so on.
pub fn wall_with(width: Width, height: Height, items: [(Kind, Rect)]) -> Wall {
  var made = Wall(width, height)
  for i, (kind, area) in items {
    if not made.put(Item { id: i + 1, kind, name: "{kind.label} {i + 1}", area }) {
      panic("it doesn't fit")
    }
  }

  made
}

// There's plenty of each part that isn't named.
pub fn kit_with(scarce: [(Part, Count)]) -> Kit {
  var made = Kit {}
  for part in Part.all { made.counts[part] = 40 }
  for (part, count) in scarce { made.counts[part] = count }
  made
}

pub fn long_bay(left: Position, rungs: List<Rung>) -> Tower {
  Tower { left, bays: [Bay { span: :long, rungs }] }
}

// The painter stoops below 80 cm, stretches above 168 cm, and reaches 200 cm.
pub fn project_with(wall: Wall, kit: Kit, towers: [Tower] = []) -> Project {
  var made = Project { title: "Test", wall, kit, painter: Painter { height: 160 } }
  for tower in towers { made.add_tower(tower) }
  made
}
