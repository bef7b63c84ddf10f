import ./helpers { any_project, covered_parts, kit_with, long_bay, plain_shade, project_with, rect }
import ./handling { pose_for }
import ./project { Project }
import ./rect as rects { Point, area_of }
import ./schedule { schedule_for }

test "a pole blocks the wall from the lowest platform up to its own top" {
  project = project_with(Wall(1000, 800), kit_with([]), [long_bay(100, [2, 6])])
  layers = stage_shading(schedule_for(project), 0, project.wall, project.painter)
  behind_poles = layers.first_where(layer => layer.shade == :behind_pole)?.pieces else []
  expect behind_poles.all(
    piece => rect(90, 100, 110, 400).encloses(piece) or rect(340, 100, 360, 400).encloses(piece)
  )
  expect area_of(behind_poles) == 2 * 20 * 300
  expect layers.sum(layer => area_of(layer.pieces)) == 330 * 400
}

fn best_shade(places: [Place], project: Project, x: Int, y: Int) -> Shade? {
  if covered_parts(project.wall).any(part => part.has(x, y)) { return none }
  places
    .filter_map(place => plain_shade(place.stance, project.painter.height, x, y))
    .min_by(shade => Int(shade))
}

// There's one for each piece that has the point.
fn shades_at(layers: [Shaded], x: Int, y: Int) -> List<Shade> {
  layers.flat_map(layer => layer.pieces.filter(piece => piece.has(x, y)).map(_ => layer.shade))
}

test "each point of a stage has the shade of its easiest platform" (seed: u64) {
  project = any_project(seed)
  schedule = schedule_for(project)
  for stage in 0..=schedule.floor_stage() {
    layers = stage_shading(schedule, stage, project.wall, project.painter)
    places = schedule.places.filter(place => place.stage == stage)
    for x in 0..project.wall.width by 17 {
      for y in 0..project.wall.height by 19 {
        found = shades_at(layers, x, y)
        expect found.size <= 1 and found.first() == best_shade(places, project, x, y)

        // The painter's brush follows the pointer over just what's shaded as reachable.
        expect (pose_for(schedule, stage, project, Point { x, y }) is none)
          == (found.is_empty() or found[0] == :behind_pole)
      }
    }
  }
}

test "the whole plan shades each point of a scene, and no other" (seed: u64) {
  project = any_project(seed)
  schedule = schedule_for(project)
  (layers, scenes) = (plan_shading(schedule), project.wall.all(:scene))
  for x in 0..project.wall.width by 17 {
    for y in 0..project.wall.height by 19 {
      best = best_shade(schedule.places, project, x, y) else :unreached
      shade: Shade = if best == :behind_pole { :unreached } else { best }

      // Scenes that overlap each have a piece there, and it's of the same shade.
      expect shades_at(layers, x, y)
        == List.filled(scenes.count(scene => scene.area.has(x, y)), shade)
    }
  }
}
