import ./helpers {
  avoiding_drips, crowded_project, long_bay, partly_painted, plain_church, rect, tall_scene,
}
import ./planner { with_back_spared }
import ./tower as towers { all_rungs, position_near }
import ./wall { Kind }

test "a setup to spare his back goes where it can paint without drips" {
  his = [long_bay(100, [8]), long_bay(100, [4])]
  eased =
    with_back_spared(avoiding_drips(plain_church([(Kind.scene, rect(120, 320, 320, 580))], his)))
  expect eased.towers.map(tower => tower.id) == [1, 3, 2]
  expect eased.towers[1].bays.map(bay => bay.rungs) == [[6]] and schedule_for(eased).is_complete()
}

test "no setup is added where it would have to paint between two platforms of one stage" {
  // With the switch off, a platform at 3 m eases the wall from 3.85 to 4.78 m.
  project = plain_church(
    [(Kind.scene, rect(120, 285, 320, 378)), (Kind.scene, rect(120, 400, 320, 578))],
    [long_bay(100, [4, 8])],
  )
  expect with_back_spared(project).towers.size == 2
  before = schedule_for(avoiding_drips(project))
  after = schedule_for(with_back_spared(avoiding_drips(project)))
  expect after.at_risk().is_empty() and after.setups == before.setups
}

test "sparing his back keeps his setups in order, eases half a square metre, and adds no risk" (
  seed: u64,
) {
  set_time_limit(120s)
  crowded = crowded_project(seed)
  project = if each(false, true) { partly_painted(crowded, seed) } else { crowded }
  eased = with_back_spared(project)
  if eased == project { return }
  his = eased.towers.filter(tower => project.tower(tower.id) is not none)
  expect Project { ..eased, towers: his } == project and eased.towers.size == his.size + 1

  (before, after) = (schedule_for(project), schedule_for(eased))
  expect after.set_aside == before.set_aside
  expect after.area_at(:comfortable) >= before.area_at(:comfortable) + 5000
  expect after.at_risk().all(piece => area_of(within(before.at_risk(), piece)) == piece.area())
}

test "wall that wasn't reached doesn't count as eased" {
  project = avoiding_drips(plain_church([(Kind.scene, rect(120, 300, 320, 580))]))
  expect with_back_spared(project) == project
}

// This isn't promised for every wall, so these are the same walls each time.
test "when nothing is added, no one platform in front of the first scene would have done" {
  set_time_limit(120s)
  project = crowded_project(u64(each(0..40)))
  schedule = schedule_for(project)
  left = position_near(project.wall.all(:scene)[0].area.left - 10)
  would_do = all_rungs()[..12].any(rung => {
    List
      .filled_by(
        schedule.floor_stage() + 1,
        stage => trial(long_bay(left, [rung]), stage, schedule, project),
      )
      .any(tried => tried is not none)
  })

  expect not would_do or with_back_spared(project) != project
}
