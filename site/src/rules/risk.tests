import ./helpers {
  any_project, crossed_setups, crowded_project, long_bay, plain_church, rect, tall_scene,
}
import ./project { Project }
import ./rect as rects { area_of, within }
import ./wall { Kind }
import ./schedule { schedule_for }

test "what's painted first from a low platform is at risk from the next setup" {
  pieces = schedule_for(plain_church([tall_scene], crossed_setups)).at_risk()
  expect area_of(pieces) == 200 * 100
    and area_of(within(pieces, rect(120, 178, 320, 278))) == 20_000
}

test "wall that two scenes share is at risk once" {
  expect area_of(schedule_for(plain_church([tall_scene, tall_scene], crossed_setups)).at_risk())
    == 20_000
}

test "a scene is at risk from another, across bare wall, unless that one is unreachable" {
  scenes = [(Kind.scene, rect(120, 330, 320, 390)), (Kind.scene, rect(120, 220, 320, 245))]
  expect schedule_for(plain_church(scenes, crossed_setups)).at_risk() == [scenes[1].1]
  expect schedule_for(plain_church(scenes, crossed_setups[..1])).at_risk().is_empty()
}

test "wall that's beside later work, and not under it, isn't at risk" {
  scenes = [(Kind.scene, rect(200, 330, 320, 390)), (Kind.scene, rect(120, 220, 201, 245))]
  expect schedule_for(plain_church(scenes, crossed_setups)).at_risk() == [rect(200, 220, 201, 245)]
}

test "the wall at risk is what a walk down each strip finds" (seed: u64, avoids_drips: Bool) {
  project = Project { ..crowded_project(seed), avoids_drips }
  schedule = schedule_for(project)
  (shares, pieces) = (schedule.shares(), schedule.at_risk())
  for x in 0..project.wall.width by 13 {
    here = shares.filter(share => share.area.left <= x < share.area.right)
    var latest_above = 0
    for y in reverse 0..project.wall.height {
      stage = here.first_where(share => share.area.has(x, y))?.place.stage else latest_above
      expect pieces.count(piece => piece.has(x, y)) == if stage < latest_above { 1 } else { 0 }
      latest_above = max(latest_above, stage)
    }
  }
}
