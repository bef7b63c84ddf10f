import ./coverage { Place }
import ./easing { with_back_spared }
import ./helpers {
  any_project, covered_parts, every_platform, kit_with, largest_church, long_bay, partly_painted,
  project_with, rect, wall_with, without_painted,
}
import ./kit { Count, Part }
import ./planner { with_gaps_filled, with_setups_proposed }
import ./reach as reaches { Painter, platforms_of }
import ./rect as rects { Rect, within, without }
import ./sample
import ./schedule { Schedule }
import ./wall { Kind, Wall }

fn planned(project: Project) -> Schedule { schedule_for(with_gaps_filled(project)) }

test "a scene that fits in one bay takes one setup" {
  wall = wall_with(1000, 800, [(:scene, rect(400, 300, 630, 700))])
  schedule = planned(project_with(wall, kit_with([])))
  expect schedule.is_complete() and schedule.setups.size == 1
}

test "with one platform, that scene takes two" {
  wall = wall_with(1000, 800, [(:scene, rect(400, 300, 630, 700))])
  schedule = planned(project_with(wall, kit_with([(:long_platform, 1), (:short_platform, 0)])))
  expect schedule.is_complete() and schedule.setups.size == 2
}

test "a narrow scene is painted by lowering the one platform, without moving the tower" {
  wall =
    wall_with(1000, 800, [(:scene, rect(300, 300, 400, 500)), (:scene, rect(350, 500, 450, 600))])
  schedule = planned(project_with(wall, kit_with([(:long_platform, 1), (:short_platform, 0)])))
  expect schedule.is_complete() and schedule.setups.size == 2
  expect schedule.move_count() == 0
}

test "a band that's as wide as three bays, and above their poles, takes one setup" {
  wall = wall_with(1000, 800, [(:scene, rect(100, 400, 850, 500))])
  schedule = planned(project_with(wall, kit_with([])))
  expect schedule.is_complete() and schedule.setups.map(setup => setup.tower.bays.size) == [3]
}

test "a platform that nothing would be painted from is left out" {
  wall = wall_with(350, 1200, [(:scene, rect(80, 500, 280, 700))])
  project = Project {
    ..project_with(wall, kit_with([(:tall_frame, 6), (:short_frame, 2)])),
    painter: Painter { height: 170 },
  }

  expect planned(project).setups.map(setup => setup.tower.bays[0].rungs) == [[10]]
}

test "nothing is proposed for what the floor reaches, or with no parts" {
  low = wall_with(1000, 800, [(:scene, rect(0, 0, 1000, 200))])
  high = wall_with(1000, 800, [(:scene, rect(0, 300, 1000, 500))])
  expect towers_to_add(project_with(low, kit_with([]))).is_empty()
  expect towers_to_add(project_with(high, kit_with([(:jack, 3)]))).is_empty()
}

test "what the painter's own setups reach isn't planned again" {
  wall =
    wall_with(1000, 800, [(:scene, rect(110, 300, 340, 500)), (:scene, rect(610, 300, 840, 500))])
  [added] = towers_to_add(project_with(wall, kit_with([]), [long_bay(100, [6])]))[..]
    else panic("one is enough")
  expect added.left == 600
}

test "the sample's faces are all served, and only the border over the grave is out of reach" {
  church = sample.sanctuary()
  expect with_setups_proposed(church) == church

  schedule = schedule_for(church)
  expect schedule.unserved_faces().is_empty() and schedule.setups.size == 7
  expect schedule.unreachable_scenes().map(work => work.scene.name) == ["Harag border"]

  // The last leg stands 10 cm short of the grave at 8.7 m, and the brush goes 40 cm past it.
  expect schedule.missed_area() == (940 - 900) * 40
}

type Across = Int where 0 <= it <= 490
type Up = Int where 0 <= it <= 490
type Side = Int where 10 <= it <= 300
type Stock = Int where 0 <= it <= 8
type Drawn { kind: Kind, left: Across, bottom: Up, width: Side, height: Side }
type Drawing = List<Drawn> where it.size <= 6

fn Drawn.area(self) -> Rect {
  (width, height) = if @kind == :scene {
    (@width, @height)
  } else {
    (10 + @width / 4, 10 + @height / 4)
  }

  bottom = if @kind.is_on_floor { 0 } else { @bottom }
  rect(@left, bottom, min(500, @left + width), min(500, bottom + height))
}

// The wall that's missed and the faces that have no place, but for those that something hides.
fn left_in_view(schedule: Schedule, wall: Wall) -> (List<Rect>, List<Rect>) {
  var missed = schedule.missed(), unserved = schedule.unserved_faces().map(work => work.face.area)
  for part in covered_parts(wall) {
    missed = without(missed, part)
    unserved.retain(face => not face.meets(part))
  }

  (missed, unserved)
}

test "a proposal can be built, and leaves out nothing that some platform reaches" (
  drawing: Drawing,
  scarce: List<(Part, Stock)>,
) {
  set_time_limit(120s)
  wall = wall_with(500, 500, drawing.map(drawn => (drawn.kind, drawn.area())))
  project = project_with(wall, kit_with(scarce.map(((part, stock)) => (part, Count(stock)))))
  schedule = planned(project)
  expect schedule.set_aside.is_empty()

  (missed, unserved) = left_in_view(schedule, wall)
  for stance in every_platform(project) {
    expect not stance.reach(project.painter)
      .any(reached => missed.any(piece => piece.meets(reached)))
    expect not unserved.any(face => stance.comfort(project.painter).encloses(face))
  }
}

test "filling the gaps keeps what he has, and leaves only what no tower reaches" (seed: u64) {
  set_time_limit(120s)
  project = any_project(seed)
  filled = with_gaps_filled(project)
  expect Project { ..filled, towers: filled.towers[..project.towers.size] } == project
  expect Set.of(filled.towers.map(tower => tower.id)).size == filled.towers.size

  schedule = schedule_for(filled)
  expect schedule.set_aside == schedule_for(project).set_aside

  (missed, unserved) = left_in_view(schedule, project.wall)
  for stance in every_platform(project) {
    expect stance.reach(project.painter).all(reached => within(missed, reached).is_empty())
    expect not unserved.any(face => stance.comfort(project.painter).encloses(face))
  }

  expect with_gaps_filled(filled) == filled
}

test "every setup that fills a gap is needed, and has no idle platform" (seed: u64) {
  set_time_limit(120s)
  project = any_project(seed)
  filled = with_gaps_filled(project)
  schedule = schedule_for(filled)
  for stage, setup in schedule.setups {
    if project.tower(setup.tower.id) is not none { continue }
    for stance in platforms_of(setup) {
      place = Place { stage, stance }
      expect schedule.shares().any(share => share.place == place)
        or schedule.faces.any(work => work.place == place)
    }

    var fewer = copy filled
    fewer.remove_tower(setup.tower.id)
    lacking = schedule_for(fewer)
    expect lacking.missed_area() > schedule.missed_area()
      or lacking.unserved_faces().size > schedule.unserved_faces().size
  }
}

test "no setup is proposed for a scene or a face that's behind something" (seed: u64) {
  set_time_limit(120s)
  var project = any_project(seed)
  floor_items = project.wall.items.filter(item => item.kind.is_on_floor)
  var things = floor_items.map(item => (item.kind, item.area))
  for part in covered_parts(project.wall) {
    // The face sticks out above what hides it.
    face = rect(part.left, part.top - 1, part.left + 10, part.top + 9)
    things.push((:scene, part))
    if face.top <= project.wall.height { things.push((:face, face)) }
  }

  project.wall = wall_with(project.wall.width, project.wall.height, things)
  expect towers_to_add(project).is_empty() and with_back_spared(project) == project
}

test "what's left is planned as if the ticked scenes were erased" (seed: u64) {
  set_time_limit(120s)
  project = partly_painted(any_project(seed), seed)
  erased = without_painted(project)
  expect with_gaps_filled(project).towers == with_gaps_filled(erased).towers
  expect with_back_spared(project).towers == with_back_spared(erased).towers
}

// With one platform of each length, a wall takes more setups, and they're closer together.
test "no setup that fills a gap would save a move by standing where another does" (
  seed: u64,
  has_few_platforms: Bool,
) {
  set_time_limit(120s)
  var project = any_project(seed)
  if has_few_platforms {
    project.kit = kit_with([(:long_platform, 1), (:short_platform, 1)])
  }

  filled = with_gaps_filled(project)
  schedule = schedule_for(filled)
  for tower in filled.towers[project.towers.size..] {
    for other in schedule.setups {
      var changed = copy filled
      changed.replace_tower(Tower { ..tower, left: other.tower.left })
      rival = schedule_for(changed)
      expect rival.move_count() >= schedule.move_count()
        or rival.missed_area() > schedule.missed_area()
        or rival.unserved_faces().size > schedule.unserved_faces().size
    }
  }
}

test "the largest wall is planned, with few platforms and with many" {
  platforms: Count = each(1, 40)
  set_time_limit(120s)
  kit = kit_with([(:long_platform, platforms), (:short_platform, platforms)])
  schedule = planned(largest_church(20, kit))
  expect schedule.is_complete()
}
