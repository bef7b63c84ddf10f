import ./helpers {
  any_project, avoiding_drips, crowded_project, every_platform, kit_with, long_bay, partly_painted,
  plain_church, project_with, rect, tall_scene, wall_with,
}
import ./reach as reaches { on_platform }
import ./setup { try_erect }
import ./tower as towers { all_rungs, position_near }
import ./wall { Kind }

test "one more setup puts a stooping strip within comfortable reach" {
  wall = wall_with(1000, 800, [(:scene, rect(110, 300, 340, 460))])
  var project = project_with(wall, kit_with([]), [long_bay(100, [6])])
  project.add_tower(easing_tower(project) else panic("there's stooping to ease"))
  expect project.towers[1] == Tower { ..long_bay(100, [4]), id: 2 }

  // What's left is a strip of 12 cm.
  expect easing_tower(project) is none
}

test "two platforms ease enough between them, though the best one would crowd both out" {
  // The scene is past the end of his platforms. Rungs 5 to 7 would each ease 30 × 88 cm of it, and
  // rungs 4 and 8 would each ease 30 × 85.
  wall = wall_with(1000, 800, [(:scene, rect(360, 283, 390, 565))])
  eased = easing_tower(project_with(wall, kit_with([]), [long_bay(100, [4, 8])]))
    else panic("half a square metre can be eased")
  expect eased.bays.map(bay => bay.rungs) == [[4, 8]]
}

test "a setup to spare his back eases half a square metre, and as much as any one platform would" (
  seed: u64,
) {
  set_time_limit(120s)
  project = any_project(seed)
  before = schedule_for(project)
  awkward =
    union(before.shares().filter(share => share.grade != :comfortable).map(share => share.area))
  best_platform = every_platform(project)
      .map(stance => area_of(within(awkward, stance.comfort(project.painter))))
      .max()
    else 0
  tower = easing_tower(project) else {
    expect best_platform < 5000
    return
  }

  var eased = copy project
  eased.add_tower(tower)
  after = schedule_for(eased)
  expect after.set_aside == before.set_aside

  comfortable =
    union(after.shares().filter(share => share.grade == :comfortable).map(share => share.area))
  expect comfortable.sum(piece => area_of(within(awkward, piece))) >= max(5000, best_platform)

  // There's no platform to spare that would ease more.
  for bay in 0..tower.bays.size {
    for rung in 1..=24 {
      var fuller = copy tower
      fuller.bays[bay].rungs.push(rung)
      setup = try_erect(fuller, project.wall, project.kit) else continue
      expect within(awkward, on_platform(setup, bay, rung).comfort(project.painter)).is_empty()
    }
  }
}

test "a setup to spare his back goes where it can paint without drips" {
  his = [long_bay(100, [8]), long_bay(100, [4])]
  eased =
    with_back_spared(avoiding_drips(plain_church([(Kind.scene, rect(120, 320, 320, 580))], his)))
  expect eased.towers.map(tower => tower.id) == [1, 3, 2]
  expect eased.towers[1].bays.map(bay => bay.rungs) == [[6]] and schedule_for(eased).is_complete()
}

test "no setup is added where it would have to paint between two platforms of one stage" {
  // With the switch off, a platform at 3 m eases the wall from 3.85 to 4.78 m.
  project = plain_church(
    [(Kind.scene, rect(120, 285, 320, 378)), (Kind.scene, rect(120, 400, 320, 578))],
    [long_bay(100, [4, 8])],
  )
  expect with_back_spared(project).towers.size == 2
  before = schedule_for(avoiding_drips(project))
  after = schedule_for(with_back_spared(avoiding_drips(project)))
  expect after.at_risk().is_empty() and after.setups == before.setups
}

test "sparing his back keeps his setups in order, eases half a square metre, and adds no risk" (
  seed: u64,
) {
  set_time_limit(120s)
  crowded = crowded_project(seed)
  project = if each(false, true) { partly_painted(crowded, seed) } else { crowded }
  eased = with_back_spared(project)
  if eased == project { return }
  his = eased.towers.filter(tower => project.tower(tower.id) is not none)
  expect Project { ..eased, towers: his } == project and eased.towers.size == his.size + 1

  (before, after) = (schedule_for(project), schedule_for(eased))
  expect after.set_aside == before.set_aside
  expect after.area_at(:comfortable) >= before.area_at(:comfortable) + 5000
  expect after.at_risk().all(piece => area_of(within(before.at_risk(), piece)) == piece.area())
}

test "wall that wasn't reached doesn't count as eased" {
  project = avoiding_drips(plain_church([(Kind.scene, rect(120, 300, 320, 580))]))
  expect with_back_spared(project) == project
}

// This isn't promised for every wall, so these are the same walls each time.
test "when nothing is added, no one platform in front of the first scene would have done" {
  set_time_limit(120s)
  project = crowded_project(u64(each(0..40)))
  schedule = schedule_for(project)
  left = position_near(project.wall.all(:scene)[0].area.left - 10)
  would_do = all_rungs()[..12].any(rung => {
    List
      .filled_by(
        schedule.floor_stage() + 1,
        stage => trial(long_bay(left, [rung]), stage, schedule, project),
      )
      .any(tried => tried is not none)
  })

  expect not would_do or with_back_spared(project) != project
}
