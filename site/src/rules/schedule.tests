import random
import ./helpers {
  any_project, crowded_project, kit_with, long_bay, partly_painted, plain_church, project_with,
  rect, ticked, wall_with, without_painted,
}
import ./tower { Bay, Span }
import ./wall as walls { Kind }

test "setups go from the top down, and back and forth" {
  towers = [long_bay(100, [4]), long_bay(400, [10]), long_bay(400, [4]), long_bay(100, [6, 10])]
  schedule = schedule_for(project_with(Wall(1000, 800), kit_with([]), towers))
  expect schedule.setups.map(setup => setup.tower.id) == [4, 2, 3, 1]

  // Between the second and the third, the platform is only lowered.
  expect schedule.move_count() == 2
  expect (schedule.most_needed(:tall_frame), schedule.most_needed(:long_platform)) == (6, 2)
}

test "a setup that the kit no longer allows is set aside, and reaches nothing" {
  wall =
    wall_with(1000, 800, [(:scene, rect(150, 600, 300, 650)), (:face, rect(200, 600, 230, 640))])
  var project = project_with(wall, kit_with([]), [long_bay(100, [10])])
  expect schedule_for(project).is_complete()

  project.kit = kit_with([(:tall_frame, 5), (:short_frame, 0)])
  schedule = schedule_for(project)
  expect schedule.setups.is_empty()
  expect schedule.set_aside.map(aside => aside.fault) == [:short_of(:tall_frame, 6, 5)]
  expect schedule.missed_area() == 150 * 50 and schedule.unserved_faces().size == 1
}

test "a face that's reached only by stooping leaves the plan incomplete, if it's fine work" {
  var wall =
    wall_with(1000, 800, [(:scene, rect(150, 500, 300, 650)), (:face, rect(200, 570, 230, 610))])
  towers = [long_bay(100, [10])]
  schedule = schedule_for(project_with(wall, kit_with([]), towers))
  expect schedule.missed_area() == 0 and not schedule.is_complete()

  expect wall.put(Item { ..wall.items[1], is_fine: false })
  expect schedule_for(project_with(wall, kit_with([]), towers)).is_complete()
}

test "the low part is painted from the floor, but not from forbidden floor" {
  wall =
    wall_with(1000, 800, [(:scene, rect(300, 100, 600, 200)), (:off_limits, rect(400, 0, 500, 10))])
  [work] = schedule_for(project_with(wall, kit_with([]))).scenes[..] else panic("there's one scene")
  expect work.coverage.stages() == [0]
  expect work.coverage.missed.all(piece => rect(440, 100, 460, 200).encloses(piece))
  expect work.coverage.missed_area() == 20 * 100
}

test "wall that two scenes share is counted once" {
  wall = wall_with(1000, 800, [(:scene, rect(0, 100, 100, 300)), (:scene, rect(50, 100, 150, 300))])
  schedule = schedule_for(project_with(wall, kit_with([])))
  expect (schedule.scene_area(), schedule.missed_area()) == (150 * 200, 150 * 100)
  expect Grade.all.map(grade => schedule.area_at(grade)) == [150 * 68, 0, 150 * 32]
}

test "where two setups reach a point as easily, the earlier one paints it" {
  wall = wall_with(1000, 800, [(:scene, rect(220, 400, 320, 450))])
  schedule =
    schedule_for(project_with(wall, kit_with([]), [long_bay(200, [6]), long_bay(100, [6])]))
  expect schedule.scenes[0].coverage.stages() == [0]
}

// It measures each column of the wall, a centimetre at a time.
fn area_by_counting(rects: [Rect]) -> Int {
  var area = 0
  for x in 0..(rects.map(each => each.right).max() else 0) {
    var counted_to = 0
    for each in rects.filter(one => one.left <= x < one.right).sorted_by(one => one.bottom) {
      area += max(0, each.top - max(each.bottom, counted_to))
      counted_to = max(counted_to, each.top)
    }
  }

  area
}

test "the totals measure the wall that they're about, and add up" (seed: u64) {
  project = any_project(seed)
  schedule = schedule_for(project)
  whole = area_by_counting(project.wall.all(:scene).map(scene => scene.area))
  expect schedule.scene_area() == whole
  expect schedule.missed_area()
    == area_by_counting(schedule.scenes.flat_map(work => work.coverage.missed))
  expect schedule.missed_area() + Grade.all.sum(grade => schedule.area_at(grade)) == whole

  stages = List.filled_by(schedule.setups.size + 1, stage => stage)
  for work in schedule.scenes {
    coverage = work.coverage
    reached = area_by_counting([work.scene.area]) - coverage.missed_area()
    expect Grade.all.sum(grade => coverage.area_at(grade)) == reached
    expect stages.sum(stage => coverage.area_from(stage)) == reached
    expect coverage.stages() == stages.filter(stage => coverage.area_from(stage) > 0)
  }
}

test "a face that another platform runs across has no place" {
  wall = wall_with(1000, 800, [(:face, rect(200, 460, 240, 510))])
  var project = project_with(wall, kit_with([]), [long_bay(100, [6, 10])])
  project.painter.height = 200
  expect schedule_for(project).unserved_faces().size == 1
}

test "the tower isn't sent away from a place that it has to come back to" {
  towers = [long_bay(100, [10]), long_bay(100, [6]), long_bay(500, [6])]
  schedule = schedule_for(project_with(Wall(1000, 800), kit_with([]), towers))
  expect schedule.setups.map(setup => setup.tower.id) == [1, 2, 3]
  expect schedule.move_count() == 1
}

// Tries every order that goes from the top down.
fn fewest_moves(standing: Setup?, waiting: [Setup]) -> Int {
  highest = waiting.map(setup => setup.top_level()).max() else return 0
  var fewest = waiting.size
  for i, next in waiting {
    if next.top_level() < highest { continue }
    moves = if standing is some(last) and last.tower.legs() != next.tower.legs() { 1 } else { 0 }
    fewest = min(fewest, moves + fewest_moves(next, waiting[..i] + waiting[i + 1..]))
  }

  fewest
}

// There are few places and few heights, so that setups often share them.
test "no other order from the top down has fewer moves" (seed: u64) {
  var rng = random.new(seed), towers = List<Tower>()
  for _ in 0..rng.between(0, 8) {
    bay = Bay { span: Span.all[rng.below(4) / 3], rungs: [rng.between(1, 4)] }
    towers.push(Tower { left: rng.between(1, 3) * 100, bays: [bay] })
  }

  schedule = schedule_for(project_with(Wall(1000, 800), kit_with([]), towers))
  expect schedule.move_count() == fewest_moves(none, schedule.setups)
}

test "all of a fine face is painted at the stage that it's listed for" {
  // The first setup is comfortable for the left half of the face, and the second for all of it.
  face = rect(320, 400, 360, 450)
  wall = wall_with(1000, 800, [(:scene, face), (:face, face)])
  schedule =
    schedule_for(project_with(wall, kit_with([]), [long_bay(100, [6]), long_bay(200, [6])]))
  expect schedule.faces[0].place?.stage == 1
  expect schedule.scenes[0].coverage.stages() == [1]
}

test "a ticked scene's own faces need no place, but only while their middles are in it" {
  // The first face stays with the first scene, and the second scene shrinks off the last one's
  // middle.
  things = [
    (Kind.scene, rect(100, 300, 400, 500)),
    (Kind.face, rect(120, 400, 160, 450)),
    (Kind.scene, rect(100, 300, 300, 500)),
    (Kind.face, rect(200, 400, 240, 450)),
    (Kind.face, rect(260, 400, 300, 450)),
  ]
  var project = plain_church(things)
  expect project.wall.put(Item { ..project.wall.items[2], area: rect(100, 300, 280, 500) })
  expect schedule_for(ticked(project, [3])).faces.map(work => work.face.id) == [2, 5]
  expect schedule_for(ticked(project, [1])).faces.map(work => work.face.id) == [4, 5]
}

test "what's left is shared as if the ticked scenes were erased" (seed: u64) {
  project = Project { ..partly_painted(crowded_project(seed), seed), avoids_drips: false }
  (schedule, erased) = (schedule_for(project), schedule_for(without_painted(project)))
  expect schedule.scenes == erased.scenes and schedule.faces == erased.faces
}

test "ticking changes no setup" (seed: u64, avoids_drips: Bool) {
  project = Project { ..crowded_project(seed), avoids_drips }
  (before, after) = (schedule_for(project), schedule_for(ticked(project, [1])))
  expect after.setups == before.setups and after.set_aside == before.set_aside
}
