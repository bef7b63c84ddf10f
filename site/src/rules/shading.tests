import ./helpers { kit_with, long_bay, project_with, rect }
import ./rect as rects { area_of }
import ./schedule { schedule_for }

test "a pole hides the wall from the lowest platform up to its own top" {
  project = project_with(Wall(1000, 800), kit_with([]), [long_bay(100, [2, 6])])
  layers = stage_shading(schedule_for(project), 0, project.wall, project.painter)
  hidden = layers.first_where(layer => layer.shade == :behind_pole)?.pieces else []
  expect hidden.all(
    piece => rect(90, 100, 110, 400).encloses(piece) or rect(340, 100, 360, 400).encloses(piece)
  )
  expect area_of(hidden) == 2 * 20 * 300
  expect layers.sum(layer => area_of(layer.pieces)) == 330 * 400
}
