import ./drip_switch { with_drips_avoided }
import ./helpers {
  avoiding_drips, crossed_setups, crowded_project, kit_with, largest_church, long_bay, plain_church,
  partly_painted, project_with, rect, tall_scene, ticked, wall_with, without_painted,
}
import ./planner { with_gaps_filled, with_setups_proposed }
import ./sample
import ./schedule { Schedule }
import ./wall { Kind }

const wide_scene = (Kind.scene, rect(20, 100, 780, 580))

fn effort(schedule: Schedule) -> Int { schedule.setups.size + schedule.move_count() }
fn risk(project: Project) -> Int { area_of(schedule_for(project).at_risk()) }

test "a wide scene is planned as before with the switch off, and without drips with it on" {
  project = plain_church([wide_scene])
  off = schedule_for(with_setups_proposed(project))
  expect (off.setups.size, off.move_count(), area_of(off.at_risk()).ceil_div(100)) == (5, 4, 630)

  on = schedule_for(with_setups_proposed(avoiding_drips(project)))
  expect on.is_complete() and effort(on) <= 8
}

test "with one platform, the tower works down each position" {
  var project = avoiding_drips(plain_church([wide_scene]))
  project.kit.counts[:long_platform] = 1
  project.kit.counts[:short_platform] = 0
  schedule = schedule_for(with_setups_proposed(project))
  expect schedule.is_complete() and effort(schedule) <= 11
}

test "the sample is planned with nothing at risk" {
  schedule = schedule_for(with_setups_proposed(avoiding_drips(sample.sanctuary())))
  expect schedule.at_risk().is_empty() and schedule.unserved_faces().is_empty()
  expect schedule.missed_area() == 1600 and effort(schedule) <= 12
}

test "a setup is added just to take wall out of risk" {
  project = avoiding_drips(plain_church([tall_scene], crossed_setups))
  filled = with_gaps_filled(project)
  schedule = schedule_for(filled)
  expect schedule.is_complete() and (schedule.setups.size, schedule.move_count()) == (3, 0)
  expect filled.towers.filter(tower => tower.id <= 2) == project.towers
}

test "a gap between two of his setups is filled between them" {
  towers = [long_bay(100, [8]), long_bay(100, [2])]
  filled = with_gaps_filled(avoiding_drips(plain_church([tall_scene], towers)))
  expect filled.towers.map(tower => tower.id) == [1, 3, 2] and schedule_for(filled).is_complete()
}

// From the step he reaches all of the scene but its lowest 30 cm, which takes a tower.
fn beside_a_high_step() -> Project {
  avoiding_drips(plain_church([
    (Kind.scene, rect(370, 220, 400, 450)),
    (Kind.step, rect(400, 0, 500, 250)),
  ]))
}

test "wall that the floor reaches is done from a tower, if it's above wall that only a tower reaches" {
  schedule = schedule_for(with_setups_proposed(beside_a_high_step()))
  expect schedule.is_complete() and not schedule.setups.is_empty()
}

test "a face that one of his setups would take too soon has its strips done first" {
  things = [(Kind.scene, rect(17, 222, 682, 586)), (Kind.face, rect(480, 290, 525, 326))]
  towers = [long_bay(200, [3, 8]), long_bay(320, [7]), long_bay(400, [4, 8]), long_bay(400, [2])]
  var project = avoiding_drips(plain_church(things, towers))
  project.painter.height = 152
  expect schedule_for(with_gaps_filled(project)).is_complete()
}

test "a face isn't taken too soon by a lower platform that was meant for other wall" {
  var things: List<(Kind, Rect)> = [
    (:scene, rect(123, 219, 501, 436)), (:step, rect(426, 0, 486, 14)),
  ]
  for face in [
    rect(117, 240, 140, 260), rect(122, 416, 146, 446), rect(158, 348, 193, 404),
    rect(443, 94, 463, 141), rect(119, 451, 177, 508), rect(173, 469, 203, 503),
    rect(364, 360, 385, 412),
  ] {
    things.push((:face, face))
  }

  var project = avoiding_drips(plain_church(things))
  project.painter.height = 155
  expect risk(with_setups_proposed(project)) == 0
}

test "where risk can't be avoided, all of the wall is still reached" {
  // The frames are too few for the top of the scene, and the floor comes last.
  var project = beside_a_high_step()
  project.kit.counts[:tall_frame] = 2
  project.kit.counts[:short_frame] = 0
  schedule = schedule_for(with_setups_proposed(project))
  expect schedule.missed_area() == 0
    and area_of(schedule.at_risk()) > 0
    and not schedule.is_complete()
}

// That nothing is at risk isn't promised for every wall, so these are the same walls each time.
test "nothing is left at risk on many walls, with his setups or without" {
  set_time_limit(120s)
  project = crowded_project(u64(each(280..320)))
  expect risk(with_setups_proposed(project)) == 0 and risk(with_gaps_filled(project)) == 0
}

// plain_planner.tests shows that with the switch off, it leaves out only what no tower serves.
test "filling the gaps keeps his setups in order, serves as much as ever, and adds none for nothing" (
  seed: u64,
) {
  set_time_limit(120s)
  project = crowded_project(seed)
  filled = with_gaps_filled(project)
  his = filled.towers.filter(tower => project.tower(tower.id) is not none)
  expect Project { ..filled, towers: his } == project

  schedule = schedule_for(filled)
  off = schedule_for(with_gaps_filled(Project { ..project, avoids_drips: false }))
  expect schedule.set_aside == schedule_for(project).set_aside
  expect schedule.missed_area() == off.missed_area()
    and schedule.unserved_faces() == off.unserved_faces()

  for tower in filled.towers.filter(each => not his.has(each)) {
    var fewer = copy filled
    fewer.remove_tower(tower.id)
    lacking = schedule_for(fewer)
    expect lacking.missed_area() > schedule.missed_area()
      or lacking.unserved_faces().size > schedule.unserved_faces().size
      or risk(fewer) > risk(filled)
  }

  if risk(filled) == 0 { expect with_gaps_filled(filled) == filled }
}

test "a ticked scene under the rest doesn't keep that from being planned without drips" {
  low = rect(20, 20, 780, 90)
  project = avoiding_drips(ticked(plain_church([wide_scene, (Kind.scene, low)]), [2]))
  planned = with_setups_proposed(project)
  expect planned.towers == with_setups_proposed(without_painted(project)).towers
  expect schedule_for(planned).missed_area() == 0 and risk(planned) == low.area()
  expect with_gaps_filled(planned) == planned
}

// A face that's left on a ticked scene counts for drips, and wouldn't if the scene were erased.
test "what's left is planned as if the ticked scenes were erased, or serves as much" (seed: u64) {
  set_time_limit(120s)
  project = partly_painted(crowded_project(seed), seed)
  (filled, erased) = (with_gaps_filled(project), with_gaps_filled(without_painted(project)))
  (schedule, other) = (schedule_for(filled), schedule_for(erased))
  expect schedule.missed_area() == other.missed_area()
  expect schedule.unserved_faces() == other.unserved_faces()
  if schedule.painted.faces.is_empty() { expect filled.towers == erased.towers }
}

test "the largest wall is planned without drips" {
  set_time_limit(240s)
  kit = kit_with([(:long_platform, 2), (:short_platform, 1)])
  expect schedule_for(with_setups_proposed(avoiding_drips(largest_church(20, kit)))).is_complete()
}

test "if what's proposed with the switch off can be painted without drips, it's no shorter" (
  seed: u64,
) {
  set_time_limit(120s)
  project = crowded_project(seed)
  heedless = schedule_for(with_drips_avoided(with_setups_proposed(Project {
    ..project,
    avoids_drips: false,
  })))

  schedule = schedule_for(with_setups_proposed(project))
  if heedless.at_risk().is_empty() {
    expect schedule.at_risk().is_empty() and effort(schedule) <= effort(heedless)
  }
}
