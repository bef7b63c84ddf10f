import ./drip_switch { with_drips_avoided }
import ./helpers {
  avoiding_drips, covered_parts, crossed_setups, crowded_project, long_bay, plain_church,
  partly_painted, plain_shade, rect, tall_scene, ticked,
}
import ./project { Project }
import ./rect as rects { area_of }
import ./sample
import ./schedule { Schedule, schedule_for }
import ./wall as walls { Item, Kind }

// What each setup paints, and then the floor, in hundredths of a square metre.
fn work_by_stage(schedule: Schedule) -> List<Int> {
  List.filled_by(
    schedule.floor_stage() + 1,
    stage => schedule.scenes[0].coverage.area_from(stage) / 100,
  )
}

fn comfort(schedule: Schedule) -> Int {
  schedule.area_at(:comfortable) * 100 / schedule.scene_area()
}

test "a strip that can't be kept out of risk is shared as it is with the switch off" {
  project = plain_church([tall_scene], crossed_setups)
  expect schedule_for(avoiding_drips(project)).shares() == schedule_for(project).shares()
}

test "a third setup takes over the low work from the first" {
  project = plain_church([tall_scene], crossed_setups + [long_bay(100, [2])])
  (off, on) = (schedule_for(project), schedule_for(avoiding_drips(project)))
  expect work_by_stage(off)[2] == 0 and area_of(off.at_risk()) == 20_000
  expect work_by_stage(on) == [304, 300, 200, 156] and on.at_risk().is_empty() and comfort(on) == 74
}

test "a face waits for the wall above it, if a later setup has it in comfort" {
  things = [tall_scene, (Kind.face, rect(200, 200, 240, 250))]
  project = plain_church(things, crossed_setups + [long_bay(100, [2])])
  expect schedule_for(project).faces[0].place?.stage == 0

  on = schedule_for(avoiding_drips(project))
  expect on.faces[0].place?.stage == 2 and on.at_risk().is_empty()

  fewer = schedule_for(avoiding_drips(plain_church(things, crossed_setups)))
  expect fewer.faces[0].place?.stage == 0 and area_of(fewer.at_risk()) == 20_000
}

test "a face waits for a fine face above it, though an earlier setup stretches to that" {
  // Only the second setup has the upper face in comfort. The first and the third have the lower.
  things = [
    (Kind.scene, rect(120, 200, 320, 310)),
    (Kind.face, rect(200, 200, 240, 230)),
    (Kind.face, rect(200, 285, 240, 310)),
  ]
  towers = [long_bay(100, [2]), long_bay(100, [4]), long_bay(100, [2])]
  on = schedule_for(avoiding_drips(plain_church(things, towers)))
  expect on.faces.map(work => work.place?.stage else -1) == [2, 1] and on.at_risk().is_empty()
}

test "comfort is given up to keep a strip out of risk" {
  project = plain_church([tall_scene], [long_bay(100, [4, 8]), long_bay(100, [6])])
  (off, on) = (schedule_for(project), schedule_for(avoiding_drips(project)))
  expect area_of(off.at_risk()) == 35_600 and comfort(off) == 74
  expect work_by_stage(on) == [760, 0, 200] and on.at_risk().is_empty()
  expect on.missed_area() == 0 and comfort(on) == 55
}

test "the sample keeps its order with the switch on, and has far less at risk" {
  (off, on) =
    (schedule_for(sample.sanctuary()), schedule_for(with_drips_avoided(sample.sanctuary())))
  expect on.setups == off.setups and comfort(on) == 46
  expect area_of(on.at_risk()).ceil_div(100) == 17
}

test "a ticked scene below doesn't stop the rest of its strips from being kept out of risk" {
  low = rect(120, 20, 320, 90)
  towers = [long_bay(100, [4, 8]), long_bay(100, [6])]
  on = schedule_for(avoiding_drips(ticked(plain_church([tall_scene, (Kind.scene, low)], towers), [
    2,
  ])))
  expect work_by_stage(on) == [760, 0, 200] and area_of(on.at_risk()) == low.area()
}

test "a face waits for one that's left on a ticked scene above it, but not for that scene" {
  // The upper scene has been widened over the upper face. Only the second setup reaches either.
  things = [
    (Kind.scene, rect(120, 200, 320, 250)),
    (Kind.scene, rect(120, 400, 150, 580)),
    (Kind.face, rect(200, 200, 240, 250)),
    (Kind.face, rect(200, 500, 240, 550)),
  ]
  towers = [long_bay(100, [2]), long_bay(100, [8]), long_bay(100, [2])]
  var project = avoiding_drips(plain_church(things, towers))
  area = rect(120, 400, 320, 580)
  expect project.wall.put(Item { ..project.wall.items[1], area, is_painted: true })
  expect schedule_for(project).faces.map(work => work.place?.stage else -1) == [2, 1]

  project.wall.remove(4)
  expect schedule_for(project).faces.map(work => work.place?.stage else -1) == [0]
}

// The rest of this file works point by point, from README.md, and shares nothing with the code.

// The places that reach a point of a scene, easiest first.
fn choices_at(x: Int, y: Int, project: Project, places: [Place]) -> List<Place> {
  is_wanted = project.wall.all(:scene).any(scene => scene.area.has(x, y))
    and not covered_parts(project.wall).any(part => part.has(x, y))
  if not is_wanted { return [] }
  graded =
    places.filter_map(place => (place, try plain_shade(place.stance, project.painter.height, x, y)))
  graded
    .filter(((_, shade)) => shade != :behind_pole)
    .sorted_by(((_, shade)) => Int(shade))
    .map(((place, _)) => place)
}

// Within a face that has a place, that's the only choice. A ticked scene has no other work.
fn choices_with_faces(x: Int, y: Int, project: Project, schedule: Schedule) -> List<Place> {
  choices = choices_at(x, y, project, schedule.places)
  work = schedule.faces.first_where(
    each => each.place is not none and each.face.area.has(x, y)
  ) else {
    is_left = project.wall.all(:scene).any(scene => not scene.is_painted and scene.area.has(x, y))
    return if is_left { choices } else { [] }
  }

  choices.filter(place => place == work.place)
}

// Each plan is tried as it is, and then with some of it painted.
fn each_project(seed: u64) -> Project {
  project = crowded_project(seed)
  if each(false, true) { partly_painted(project, seed) } else { project }
}

fn can_go_down(points: [(Int, List<Place>)], from_stage: Int) -> Bool {
  var stage = from_stage
  for (_, choices) in points {
    stage = choices.map(place => place.stage).filter(next => next >= stage).min() else return false
  }

  true
}

test "each point of a strip goes where the rules say" (seed: u64) {
  set_time_limit(120s)
  project = each_project(seed)
  schedule = schedule_for(project)
  scene = copy project.wall.all(:scene)[0].area
  for x in scene.left..scene.right by 37 {
    points = List
      .filled_by(project.wall.height, y => (y, choices_with_faces(x, y, project, schedule)))
      .filter(((_, choices)) => not choices.is_empty())
      .reversed()
    shares = schedule.brushwork().filter(share => share.area.left <= x < share.area.right)
    is_possible = can_go_down(points, 0)
    var stage = 0
    for i, (y, choices) in points {
      expected = choices.first_where(place => {
        not is_possible
          or place.stage == stage
          or (place.stage > stage and can_go_down(points[i + 1..], place.stage))
      }) else panic("one keeps it possible")

      given = shares.filter(share => share.area.has(x, y))
      expect not given.is_empty() and given.all(share => share.place == expected)
      stage = expected.stage
    }
  }
}

test "each face goes where the rules say" (seed: u64) {
  set_time_limit(120s)
  project = each_project(seed)
  schedule = schedule_for(project)
  for work in schedule.faces {
    if work.place is none { continue }
    face = work.face.area
    var ready = 0
    for x in face.left..face.right {
      for y in face.top..project.wall.height {
        ready = max(
          ready,
          choices_with_faces(x, y, project, schedule).map(place => place.stage).min() else 0,
        )
      }
    }

    serving = schedule.places.filter(place => {
      [(face.left, face.bottom), (face.right - 1, face.top - 1)].all(
        ((x, y)) => plain_shade(place.stance, project.painter.height, x, y) == :comfortable
      )
    })

    expect work.place == (serving.first_where(place => place.stage >= ready) else serving[0])
  }
}

test "the switch and the order change neither what's reached nor which faces have a place" (
  seed: u64,
) {
  project = crowded_project(seed)
  off = schedule_for(Project { ..project, avoids_drips: false })
  for towers in [project.towers, project.towers.reversed()] {
    on = schedule_for(Project { ..project, towers })
    expect on.unserved_faces() == off.unserved_faces()
    expect on.missed_area() == off.missed_area()
    expect off.missed().all(piece => on.shares().all(share => not share.area.meets(piece)))
  }
}
