// The wall that was painted before the plan begins. It only matters for drips, and to the playback.
import ./coverage { Share }
import ./rect { Rect, union, within, without }
import ./wall { Wall }

// The wall in view that a ticked scene has, and that no other scene still needs.
pub fn painted_wall(wall: Wall) -> List<Rect> {
  var pieces = union(wall.all(:scene).filter(scene => scene.is_painted).map(scene => scene.area))
  for scene in wall.scenes_left() { pieces = without(pieces, scene.area) }
  pieces.flat_map(piece => wall.sight_of(piece).in_view)
}

// `faces` has the parts of that wall where a fine face is still to go, and `finished` has the rest.
pub data Painted { finished: List<Rect>, faces: List<Share> }

// `promised` has the faces that have a place. As in any scene, the first gets what two of them
// share.
pub fn painted_around(wall: Wall, promised: [Share]) -> Painted {
  var painted = Painted { finished: painted_wall(wall), faces: [] }
  for face in promised {
    painted.faces.append(within(painted.finished, face.area).map(area => Share { ..face, area }))
    painted.finished = without(painted.finished, face.area)
  }

  painted
}
