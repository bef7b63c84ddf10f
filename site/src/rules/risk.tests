import ./helpers {
  avoiding_drips, covered_parts, crossed_setups, crowded_project, long_bay, partly_painted,
  plain_church, rect, tall_scene, ticked,
}
import ./project { Project }
import ./rect as rects { area_of, within }
import ./wall { Item, Kind, Wall }
import ./schedule { FaceWork, schedule_for }

test "what's painted first from a low platform is at risk from the next setup" {
  pieces = schedule_for(plain_church([tall_scene], crossed_setups)).at_risk()
  expect area_of(pieces) == 200 * 100
    and area_of(within(pieces, rect(120, 178, 320, 278))) == 20_000
}

test "wall that two scenes share is at risk once" {
  expect area_of(schedule_for(plain_church([tall_scene, tall_scene], crossed_setups)).at_risk())
    == 20_000
}

test "a scene is at risk from another, across bare wall, unless that one is unreachable" {
  scenes = [(Kind.scene, rect(120, 330, 320, 390)), (Kind.scene, rect(120, 220, 320, 245))]
  expect schedule_for(plain_church(scenes, crossed_setups)).at_risk() == [scenes[1].1]
  expect schedule_for(plain_church(scenes, crossed_setups[..1])).at_risk().is_empty()
}

test "wall that's beside later work, and not under it, isn't at risk" {
  scenes = [(Kind.scene, rect(200, 330, 320, 390)), (Kind.scene, rect(120, 220, 201, 245))]
  expect schedule_for(plain_church(scenes, crossed_setups)).at_risk() == [rect(200, 220, 201, 245)]
}

const upper = (Kind.scene, rect(120, 400, 320, 580))

test "a ticked scene is at risk from work above it, though nothing reaches it any more" {
  things = [upper, (Kind.scene, rect(220, 250, 420, 350))]
  project = ticked(plain_church(things, [long_bay(100, [8])]), [2])
  expect area_of(schedule_for(project).at_risk()) == 100 * 100
  expect area_of(within(schedule_for(project).at_risk(), rect(220, 250, 320, 350))) == 100 * 100
  expect schedule_for(project).is_complete()
  expect not schedule_for(avoiding_drips(project)).is_complete()

  // Nothing is painted above it if the upper scene is out of reach, or is ticked too.
  expect schedule_for(Project { ..project, towers: [] }).at_risk().is_empty()
  expect schedule_for(avoiding_drips(ticked(project, [1]))).is_complete()
}

test "a ticked scene isn't at risk where it's hidden, or is still to be painted for another" {
  things = [upper, (Kind.scene, rect(120, 0, 320, 450)), (Kind.fixture, rect(200, 0, 280, 100))]
  schedule = schedule_for(ticked(plain_church(things, [long_bay(100, [8])]), [2]))
  expect area_of(schedule.at_risk()) == 200 * 400 - 80 * 100
}

test "a face that's left to paint on a ticked scene puts the wall under it at risk" {
  // The scene has been widened over the face, which isn't its own.
  things = [(Kind.scene, rect(120, 400, 150, 580)), (Kind.face, rect(200, 500, 240, 550))]
  var project = plain_church(things, [long_bay(100, [8])])
  expect project.wall.put(Item { ..project.wall.items[0], area: upper.1, is_painted: true })
  expect schedule_for(project).at_risk() == [rect(200, 400, 240, 500)]
}

// The stage at which a point is painted, which is -1 if it's finished. It's none if it doesn't
// count. `shares` has those of the point's strip.
fn stage_at(x: Int, y: Int, wall: Wall, shares: [Share], faces: [FaceWork]) -> Int? {
  scenes = wall.items.filter(item => item.kind == :scene and item.area.has(x, y))
  if scenes.is_empty() or covered_parts(wall).any(part => part.has(x, y)) { return none }
  if scenes.any(scene => not scene.is_painted) {
    return shares.first_where(share => share.area.has(x, y))?.place.stage
  }

  work =
    faces.first_where(each => each.place is not none and each.face.area.has(x, y)) else return -1
  work.place?.stage
}

fn compare_with_a_walk_down_each_strip(project: Project) {
  schedule = schedule_for(project)
  (shares, pieces) = (schedule.shares(), schedule.at_risk())
  for x in 0..project.wall.width by 13 {
    here = shares.filter(share => share.area.left <= x < share.area.right)
    var latest_above = -1
    for y in reverse 0..project.wall.height {
      stage = stage_at(x, y, project.wall, here, schedule.faces) else latest_above
      expect pieces.count(piece => piece.has(x, y)) == if stage < latest_above { 1 } else { 0 }
      latest_above = max(latest_above, stage)
    }
  }
}

test "the wall at risk is what a walk down each strip finds" (seed: u64, avoids_drips: Bool) {
  set_time_limit(120s)
  compare_with_a_walk_down_each_strip(Project { ..crowded_project(seed), avoids_drips })
}

test "with scenes ticked, the wall at risk is what a walk down each strip finds" (
  seed: u64,
  avoids_drips: Bool,
) {
  set_time_limit(120s)
  project = partly_painted(crowded_project(seed), seed)
  compare_with_a_walk_down_each_strip(Project { ..project, avoids_drips })
}
