import random
import ./project { Project }
import ./reach { Painter, Stance, platforms_of }
import ./kit { Count, Kit, Part }
import ./sample
import ./setup { try_erect }
import ./shading { Shade }
import ./sketch
import ./tower { Bay, Position, Rung, Span, Tower, position_near }
import ./rect { Rect }
import ./wall { Height, Item, Kind, Wall, Width }

pub fn rect(left: Int, bottom: Int, right: Int, top: Int) -> Rect {
  Rect { left, bottom, right, top }
}

// The items get the ids 1, 2 and so on.
pub fn wall_with(width: Width, height: Height, items: [(Kind, Rect)]) -> Wall {
  var made = Wall(width, height)
  for i, (kind, area) in items {
    if not made.put(Item { id: i + 1, kind, name: "{kind.label} {i + 1}", area }) {
      panic("it doesn't fit")
    }
  }

  made
}

// The wall that nobody can get at. This is worked out afresh from README.md.
pub fn covered_parts(wall: Wall) -> List<Rect> {
  (wall.all(:fixture) + wall.all(:step)).map(item => item.area)
}

// There's plenty of each part that isn't named.
pub fn kit_with(scarce: [(Part, Count)]) -> Kit {
  var made = Kit {}
  for part in Part.all { made.counts[part] = 40 }
  for (part, count) in scarce { made.counts[part] = count }
  made
}

pub fn long_bay(left: Position, rungs: List<Rung>) -> Tower {
  Tower { left, bays: [Bay { span: :long, rungs }] }
}

// The painter stoops below 80 cm, stretches above 168 cm, and reaches 200 cm.
pub fn project_with(wall: Wall, kit: Kit, towers: [Tower] = []) -> Project {
  var made = Project { title: "Test", wall, kit, painter: Painter { height: 160 } }
  for tower in towers { made.add_tower(tower) }
  made
}

// The wall is 8 m by 6 m. It has the sample's parts, and a painter of 170 cm.
pub fn plain_church(things: [(Kind, Rect)], towers: [Tower] = []) -> Project {
  Project {
    ..project_with(wall_with(800, 600, things), sample.sanctuary().kit, towers),
    painter: Painter { height: 170 },
  }
}

pub fn avoiding_drips(project: Project) -> Project { Project { ..project, avoids_drips: true } }

pub fn ticked(project: Project, scene_ids: [Int]) -> Project {
  var changed = project
  for id in scene_ids {
    scene = project.wall.find(id) else panic("it's on the wall")
    if not changed.wall.put(Item { ..scene, is_painted: true }) { panic("it hasn't moved") }
  }

  changed
}

// How the painter planned what's left before there was a tick.
pub fn without_painted(project: Project) -> Project {
  var changed = project
  for scene in project.wall.all(:scene) {
    if scene.is_painted { changed.wall = sketch.erased(changed.wall, scene) }
  }

  changed
}

// One long bay whose left leg is at 1 m is as wide as this.
pub const tall_scene = (Kind.scene, rect(120, 100, 320, 580))

// The first has platforms at 1 m and 4 m, and the second fills in between them, from 2.5 m.
pub const crossed_setups: List<Tower> = [long_bay(100, [2, 8]), long_bay(100, [5])]

// The largest wall, all of it one scene.
pub fn largest_church(face_count: Int, kit: Kit) -> Project {
  var items: List<(Kind, Rect)> = [(:scene, rect(0, 0, 2000, 1200))]
  for i in 0..face_count {
    (left, bottom) = (50 + i * 95 % 1870, 200 + i * 170 % 900)
    items.push((:face, rect(left, bottom, left + 30, bottom + 30)))
  }

  project_with(wall_with(2000, 1200, items), kit)
}

// The widest and the tallest that each kind of thing is drawn.
table largest(kind: Kind) -> (Int, Int) {
  :scene      => (400, 400)
  :face       => (60, 90)
  :step       => (300, 80)
  :fixture    => (120, 250)
  :off_limits => (100, 10)
}

fn any_wall(edit rng: random.Rng) -> Wall {
  (width, height) = (rng.between(200, 900), rng.between(200, 800))
  var items = List<(Kind, Rect)>()
  for (kind, least, most) in [
    (Kind.scene, 1, 3),
    (Kind.face, 0, 3),
    (Kind.step, 0, 2),
    (Kind.fixture, 0, 1),
    (Kind.off_limits, 0, 1),
  ] {
    for _ in 0..rng.between(least, most) {
      across = rng.between(10, min(width, largest(kind).0))
      up = rng.between(10, min(height, largest(kind).1))
      left = rng.between(0, width - across)
      bottom = if kind.is_on_floor { 0 } else { rng.between(0, height - up) }
      items.push((kind, rect(left, bottom, left + across, bottom + up)))
    }
  }

  wall_with(width, height, items)
}

fn any_tower(edit rng: random.Rng, wall: Wall) -> Tower {
  var bays = List<Bay>()
  for _ in 0..rng.between(1, 3) {
    var bay = Bay { span: Span.all[rng.below(2)] }
    for _ in 0..rng.between(0, 2) { bay.rungs.push(rng.between(1, wall.height / 50)) }
    bays.push(bay)
  }

  Tower { left: rng.below(wall.width / 10) * 10, bays }
}

// A wall of any size up to 9 m by 8 m, with a painter of any height, a kit that's often short of
// something, and up to three setups of his own. One time in three, he has a fourth tower, which
// most likely can't be built. It's drawn from a seed, since a generated Tower would seldom stand.
pub fn any_project(seed: u64) -> Project {
  var rng = random.new(seed), kit = kit_with([])
  for part in Part.all {
    if rng.below(4) == 0 { kit.counts[part] = rng.below(9) }
  }

  var made = project_with(any_wall(edit rng), kit)
  made.painter.height = rng.between(140, 200)
  wanted = rng.between(0, 3)
  for _ in 0..200 {
    tower = any_tower(edit rng, made.wall)
    if made.towers.size < wanted and try_erect(tower, made.wall, kit) is not none {
      made.add_tower(tower)
    }
  }

  if rng.below(3) == 0 { made.add_tower(any_tower(edit rng, made.wall)) }

  // A setup that he has removed leaves a gap among the ids.
  if made.towers.size > 1 and rng.below(3) == 0 { made.remove_tower(1) }
  made
}

// This adds up to eight towers of one bay, in any order and close together, and up to four fine
// faces among them, so that there's often a choice of who paints what. It avoids drips.
pub fn crowded_project(seed: u64) -> Project {
  var made = avoiding_drips(any_project(seed)), rng = random.new(seed +% 1)
  scene = copy made.wall.all(:scene)[0].area
  for _ in 0..rng.between(0, 8) {
    left = position_near(scene.left + rng.between(-2, 2) * 30)
    var tower = Tower { left, bays: [Bay { span: Span.all[rng.below(4) / 3] }] }
    for _ in 0..rng.between(1, 2) {
      tower = tower.with_platform(0, rng.between(1, made.wall.height / 50 - 2))
    }

    made.add_tower(tower)
  }

  for _ in 0..rng.between(0, 4) {
    (left, bottom) = (scene.left + rng.below(80), scene.bottom + rng.below(scene.height()))
    area = rect(left, bottom, left + rng.between(10, 50), bottom + rng.between(10, 50))
    _ = made.wall.put(Item { id: made.wall.unused_id(), kind: :face, name: "Face", area })
  }

  made
}

// This adds one or two scenes across the first one's strips, and ticks some of the scenes. The new
// ones take only loose faces, so a face is often on a scene that isn't its own.
pub fn partly_painted(project: Project, seed: u64) -> Project {
  var made = project, rng = random.new(seed +% 2)
  first = copy made.wall.all(:scene)[0].area
  for _ in 0..rng.between(1, 2) {
    (left, bottom) = (first.left + rng.below(first.width() - 9), rng.below(made.wall.height - 9))
    right = rng.between(left + 10, min(left + 300, made.wall.width))
    top = rng.between(bottom + 10, min(bottom + 300, made.wall.height))
    area = rect(left, bottom, right, top)
    _ = made.wall.put(Item { id: made.wall.unused_id(), kind: :scene, name: "Scene", area })
  }

  var ids = made.wall.all(:scene).map(scene => scene.id)
  rng.shuffle(edit ids)
  ticked(made, ids[..rng.between(1, ids.size / 2 + 1)])
}

// This is worked out afresh from README.md, so that it shares nothing with the code.
pub fn plain_shade(stance: Stance, stature: Int, x: Int, y: Int) -> Shade? {
  up = y - stance.level
  if x < stance.left - 40 or x >= stance.right + 40 or up < 0 or (up + 1) * 100 > stature * 125 {
    return none
  }

  is_by_a_pole = stance.pole_top is not none
    and [stance.left, stance.right].any(pole => pole - 10 <= x < pole + 10)
  if is_by_a_pole and y < (stance.pole_top else 0) { return Shade.behind_pole }
  if (up + 1) * 2 <= stature { return Shade.stooping }
  is_at_ease = stance.left <= x < stance.right
    and not is_by_a_pole
    and (up + 1) * 100 <= stature * 105
    and up < 200
  if is_at_ease { Shade.comfortable } else { Shade.stretching }
}

// Each platform that a tower of one, two or three bays could have. A second platform would only
// raise the poles, so no tower reaches more than these do.
pub fn every_platform(project: Project) -> List<Stance> {
  var stances = Set<Stance>()
  for bay_count in 1..=3 {
    for spans in 0..1 << bay_count {
      bays = List.filled_by(bay_count, i => Bay { span: Span.all[(spans >> i) & 1] })
      for left in 0..project.wall.width by 10 {
        for bay in 0..bay_count {
          for rung in 1..=project.wall.height / 50 {
            var tower = Tower { left, bays }
            tower.bays[bay].rungs.push(rung)
            setup = try_erect(tower, project.wall, project.kit) else continue
            stances.add(platforms_of(setup)[0])
          }
        }
      }
    }
  }

  stances.keys()
}
