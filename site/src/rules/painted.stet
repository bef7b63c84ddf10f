// The wall that was painted before the plan begins. It only matters for drips, and to the playback.
import ./coverage { Share }
import ./rect { Rect, covers, union, within, without }
import ./wall { Item, Wall, hides, is_hidden }

spec fn is_ticked(wall: Wall, x: Int, y: Int) -> Bool {
  any item in wall.items {
    item.kind == :scene and item.is_painted and item.area.has(x, y)
  }
}

spec fn is_left(item: Item, x: Int, y: Int) -> Bool {
  item.kind == :scene and not item.is_painted and item.area.has(x, y)
}

pub spec fn is_in_a_scene_left(wall: Wall, x: Int, y: Int) -> Bool {
  any item in wall.items { is_left(item, x, y) }
}

pub spec fn is_painted_wall(wall: Wall, x: Int, y: Int) -> Bool {
  is_ticked(wall, x, y) and not is_in_a_scene_left(wall, x, y) and not is_hidden(wall, x, y)
}

// The wall in view that a ticked scene has, and that no other scene still needs.
pub fn painted_wall(wall: Wall) -> List<Rect> {
  claim every x: Int, y: Int { covers(result, x, y) == is_painted_wall(wall, x, y) }

  var pieces = union(wall.all(:scene).filter(scene => scene.is_painted).map(scene => scene.area))
  for at, item in wall.items {
    invariant every x: Int, y: Int {
      covers(pieces, x, y)
        == (is_ticked(wall, x, y)
          and every other in wall.items[..at] { not (is_left(other, x, y) or hides(other, x, y)) })
    }

    if item.is_in_front_of(wall.bounds()) or (item.kind == :scene and not item.is_painted) {
      pieces = without(pieces, item.area)
    }
  }

  pieces
}

// `faces` has the parts of that wall where a fine face is still to go, and `finished` has the rest.
pub data Painted { finished: List<Rect>, faces: List<Share> }

// `promised` has the faces that have a place. As in any scene, the first gets what two of them
// share.
pub fn painted_around(wall: Wall, promised: [Share]) -> Painted {
  claim every x: Int, y: Int {
    (covers(result.finished, x, y) or any share in result.faces { share.area.has(x, y) })
      == is_painted_wall(wall, x, y)
  }

  claim every x: Int, y: Int {
    if covers(result.finished, x, y) {
      every face in promised { not face.area.has(x, y) }
    }
  }

  claim every share in result.faces {
    any face in promised { face.place == share.place and face.area.encloses(share.area) }
  }

  var painted = Painted { finished: painted_wall(wall), faces: [] }
  for face in promised {
    painted.faces.append(within(painted.finished, face.area).map(area => Share { ..face, area }))
    painted.finished = without(painted.finished, face.area)
  }

  painted
}
