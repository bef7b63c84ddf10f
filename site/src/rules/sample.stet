// The church that the page opens with, and an empty wall to start from.
import ./kit { Kit }
import ./project { Project }
import ./rect { Rect }
import ./tower { Bay, Position, Rung, Tower }
import ./wall { Item, Kind, Motif, Wall }

fn small_kit() -> Kit {
  var kit = Kit {}
  kit.counts[:tall_frame] = 6
  kit.counts[:short_frame] = 2
  kit.counts[:jack] = 6
  kit.counts[:long_brace] = 4
  kit.counts[:short_brace] = 3
  kit.counts[:long_platform] = 2
  kit.counts[:short_platform] = 1
  kit.counts[:long_rail] = 2
  kit.counts[:short_rail] = 1
  kit
}

pub fn blank_wall() -> Wall { Wall(800, 600) }

fn draw(
  edit wall: Wall,
  kind: Kind,
  name: Str,
  x: (Int, Int),
  y: (Int, Int),
  motif: Motif = :saints,
  is_fine: Bool = true,
) {
  area = Rect { left: x.0, bottom: y.0, right: x.1, top: y.1 }
  if not wall.put(Item { id: wall.unused_id(), kind, name, area, motif, is_fine }) {
    panic("{name} is off the wall")
  }
}

// The west wall of a sanctuary. By custom Saint George rides toward Mary from across the door.
fn west_wall() -> Wall {
  var wall = Wall(960, 640)
  draw(edit wall, :scene, "Harag border", (20, 940), (580, 620), motif: :harag)
  draw(edit wall, :scene, "Host of angels", (20, 890), (480, 570), motif: :angels)
  draw(edit wall, :scene, "Saint George", (20, 330), (200, 470), motif: :rider)
  draw(edit wall, :scene, "The Trinity", (340, 570), (280, 470))
  draw(edit wall, :scene, "Mary and her Son", (580, 890), (200, 470))
  draw(edit wall, :scene, "The monks", (20, 330), (70, 190))
  draw(edit wall, :scene, "Crosses", (580, 890), (110, 190), motif: :crosses)

  draw(edit wall, :face, "George", (150, 190), (390, 440))
  for x in [370, 440, 510] {
    draw(edit wall, :face, "Elder", (x, x + 30), (400, 440), is_fine: x == 440)
  }

  draw(edit wall, :face, "Michael", (610, 640), (390, 430), is_fine: false)
  draw(edit wall, :face, "Gabriel", (830, 860), (390, 430), is_fine: false)
  draw(edit wall, :face, "Mary", (700, 750), (380, 440))
  draw(edit wall, :face, "The Child", (740, 770), (300, 340))
  for x in 80..890 by 145 {
    draw(edit wall, :face, "Angel", (x - 5, x + 35), (500, 550), is_fine: false)
  }

  for x in 55..330 by 70 {
    draw(edit wall, :face, "Monk", (x, x + 30), (140, 170), is_fine: false)
  }

  draw(edit wall, :step, "Lower step", (340, 570), (0, 20))
  draw(edit wall, :step, "Upper step", (380, 530), (0, 40))
  draw(edit wall, :fixture, "Sanctuary door", (400, 510), (0, 250), motif: :door)
  draw(edit wall, :fixture, "Drum", (680, 740), (0, 80), motif: :drum)
  draw(edit wall, :off_limits, "Founder's grave", (870, 960), (0, 10))
  wall
}

// The towers are those that the planner proposes, written out so that the page opens at once.
pub fn sanctuary() -> Project {
  var project = Project { title: "Debre Selam, west wall", wall: west_wall(), kit: small_kit() }
  towers: List<(Position, List<Rung>)> = [
    (610, [4, 9]),
    (290, [5, 9]),
    (560, [5, 9]),
    (10, [6, 10]),
    (590, [4, 8]),
    (600, [5]),
    (40, [2]),
  ]
  for (left, rungs) in towers {
    project.add_tower(Tower { left, bays: [Bay { span: :long, rungs }] })
  }

  project
}
