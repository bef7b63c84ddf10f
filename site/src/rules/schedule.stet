// The order of the work, and who paints what. The page draws nothing about a plan that doesn't come
// from here, so the rules hold whether a tower was proposed, placed by hand or read from a file.
import ./coverage {
  Coverage, Place, Share, accounts_for, are_true, has_each_point_once, is_easiest,
  is_easiest_of_its_stage, is_all_comfortable, place_for_face, share_out,
}
import ./drips { ready_stages, strip_bookings }
import ./floor { Tread, can_stand_on }
import ./kit { Part }
import ./order { moves_in, top_down }
import ./painted { Painted, painted_around }
import ./pieces { count_in }
import ./project { Project }
import ./reach { Grade, can_reach, on_tread, platforms_of }
import ./rect { Rect, area_of, covers, depth_at, union }
import ./risk { is_at_risk, risk_in }
import ./schedule_terms {
  are_as_erected, are_in_his_order, are_places_of, has_each_platform, has_the_open_floor,
  is_kept_but_for_faces, is_no_higher, is_part_of, is_placed_if_possible, keeps_faces_whole,
  towers_in,
}
import ./setup { Fault, Setup, erect, is_within_kit, keeps_off_forbidden_floor }
import ./soundness { can_be_built, is_sound }
import ./tower { Tower, have_the_same_legs }
import ./wall { Item, Wall, is_hidden, is_in_full_view, needs_a_place }

part schedule_figures

// A tower that a later change to the wall or the kit has ruled out. It counts for nothing.
pub data SetAside { tower: Tower, fault: Fault }

pub data SceneWork { scene: Item, coverage: Coverage }
pub data FaceWork { face: Item, place: Place? }

// There's a stage for each setup, and a last one for what's painted from the floor. The scenes and
// the faces are those that are left to paint.
pub type Schedule {
  pub readonly setups: List<Setup>,
  pub readonly set_aside: List<SetAside>,
  pub readonly places: List<Place>,
  pub readonly scenes: List<SceneWork>,
  pub readonly faces: List<FaceWork>,
  pub readonly painted: Painted,
  pub readonly avoids_drips: Bool,
}
  claim every work in @scenes {
    every piece in work.coverage.missed { not piece.is_empty() }
  }

pub fn schedule_for(project: Project) -> Schedule {
  spec wall = project.wall
  spec painter = project.painter
  claim every setup in result.setups {
    is_within_kit(setup, project.kit) and keeps_off_forbidden_floor(setup.tower, wall)
  }

  claim project.avoids_drips or every i in 1..result.setups.size {
    result.setups[i - 1].top_level() >= result.setups[i].top_level()
  }

  claim project.avoids_drips or every stage in 1..result.setups.size {
    is_no_higher(result.setups[stage], result.setups[stage - 1])
  }

  claim result.avoids_drips == project.avoids_drips
  claim if project.avoids_drips { are_in_his_order(result.setups, project) }

  // Each tower is either a setup or is set aside, once, and it's set aside only if it has to be.
  claim is_permutation(towers_in(result.setups, result.set_aside), project.towers)
  claim every setup in result.setups { is_sound(setup, wall, project.kit) }
  claim are_as_erected(result.setups, project)
  claim every aside in result.set_aside { not can_be_built(aside.tower, wall, project.kit) }

  claim are_places_of(result.places, result.setups, wall)
  claim has_each_platform(result.places, result.setups)
  claim has_the_open_floor(result.places, result.setups.size, wall)
  claim result.scenes.map(work => work.scene)
    == wall.items.filter(item => item.kind == :scene and not item.is_painted)
  claim every work in result.scenes {
    accounts_for(work.coverage, work.scene.area, wall, result.places, painter)
  }

  claim every work in result.scenes {
    has_each_point_once(work.coverage, work.scene.area) and every share in work.coverage.shares {
      is_easiest_of_its_stage(share, result.places, painter)
    }
  }

  claim project.avoids_drips or every work in result.scenes {
    every share in work.coverage.shares { is_easiest(share, result.places, painter) }
  }

  claim result.faces.map(work => work.face) == wall.items.filter(item => needs_a_place(item, wall))
  claim every work in result.faces { is_placed_if_possible(work, wall, result.places, painter) }

  claim every work in result.scenes {
    every share in work.coverage.shares { keeps_faces_whole(share, result.faces) }
  }

  claim is_kept_but_for_faces(result.painted, wall, result.faces)

  // The painter is never sent to paint wall that's behind a fixture or a step.
  claim every work in result.scenes {
    every share in work.coverage.shares { is_in_full_view(wall, share.area) }
  }

  claim every work in result.faces { work.place is none or is_in_full_view(wall, work.face.area) }

  // The painter is never told that something is out of reach, or that a face has no place, when he
  // could do it from the floor and nothing hides it.
  claim every stretch: Tread {
    if can_stand_on(wall, stretch) {
      every work in result.scenes {
        every x: Int, y: Int {
          if covers(work.coverage.missed, x, y) and can_reach(painter, on_tread(stretch), x, y) {
            is_hidden(wall, x, y)
          }
        }
      }
    }
  }

  claim every stretch: Tread {
    if can_stand_on(wall, stretch) {
      every work in result.faces {
        if work.place is none and is_all_comfortable(work.face.area, on_tread(stretch), painter) {
          not is_in_full_view(wall, work.face.area)
        }
      }
    }
  }

  (standing, set_aside) = erect_all(project)
  setups = if project.avoids_drips { standing } else { top_down(standing) }

  // Each setup has a platform, so its top level is that of a real one.
  prove every stage in 1..setups.size {
    project.avoids_drips or is_no_higher(setups[stage], setups[stage - 1])
  } by {
    prove setups[stage - 1].tower.top_rung() >= 1 by {
      prove every bay in setups[stage - 1].tower.bays {
        bay.rungs.is_empty() or 1 <= bay.rungs[0] <= setups[stage - 1].tower.top_rung()
      }
    }
  }

  places = places_of(setups, project.wall)
  faces = faces_placed(project, places)
  scenes = scenes_shared(project, places, faces)

  // A face that's comfortable from part of a tread is comfortable from the whole of it.
  prove every stretch: Tread {
    every place in places {
      every work in faces {
        if is_part_of(stretch, place.stance)
            and is_all_comfortable(work.face.area, on_tread(stretch), painter) {
          is_all_comfortable(work.face.area, place.stance, painter)
        }
      }
    }
  }

  painted = painted_under(faces, project.wall)
  Schedule { setups, set_aside, places, scenes, faces, painted, avoids_drips: project.avoids_drips }
}

fn faces_placed(project: Project, places: [Place]) -> List<FaceWork> {
  claim result.map(work => work.face)
    == project.wall.items.filter(item => needs_a_place(item, project.wall))
  claim every work in result {
    is_placed_if_possible(work, project.wall, places, project.painter)
  }

  claim every work in result {
    work.place is none or is_in_full_view(project.wall, work.face.area)
  }

  faces = project.wall.faces_left()
  ready = if project.avoids_drips {
    ready_stages(faces, project.wall, places, project.painter)
  } else {
    Map<Int, Int>()
  }

  faces.map(face => FaceWork {
    face,
    place: place_for_face(
      face.area,
      project.wall,
      places,
      project.painter,
      ready_stage: ready.get(face.id) else 0,
    ),
  })
}

fn scenes_shared(project: Project, places: [Place], faces: [FaceWork]) -> List<SceneWork> {
  spec wall = project.wall
  spec painter = project.painter
  proved require every work in faces { is_placed_if_possible(work, wall, places, painter) }
  claim result.map(work => work.scene)
    == wall.items.filter(item => item.kind == :scene and not item.is_painted)
  claim every work in result {
    accounts_for(work.coverage, work.scene.area, wall, places, painter)
  }

  claim every work in result { has_each_point_once(work.coverage, work.scene.area) }
  claim every work in result {
    every piece in work.coverage.missed { not piece.is_empty() }
  }

  claim every work in result {
    every share in work.coverage.shares { is_easiest_of_its_stage(share, places, painter) }
  }

  claim project.avoids_drips or every work in result {
    every share in work.coverage.shares { is_easiest(share, places, painter) }
  }

  claim every work in result {
    every share in work.coverage.shares { keeps_faces_whole(share, faces) }
  }

  promised = shares_for(faces)
  booked = booked_shares(project, places, promised)
  project.wall.scenes_left().map(scene => SceneWork {
    scene,
    coverage: share_out(scene.area, project.wall, places, project.painter, promised, booked),
  })
}

fn painted_under(faces: [FaceWork], wall: Wall) -> Painted {
  claim is_kept_but_for_faces(result, wall, faces)

  painted_around(wall, shares_for(faces))
}

pub fn shares_for(faces: [FaceWork]) -> List<Share> {
  faces.filter_map(work => Share {
    place: try work.place,
    grade: :comfortable,
    area: work.face.area,
  })
}

// Within its stage, each booking goes to the place that paints it most easily.
fn booked_shares(project: Project, places: [Place], promised: [Share]) -> List<Share> {
  claim are_true(result, places, project.painter)
  claim every share in result { is_easiest_of_its_stage(share, places, project.painter) }
  claim project.avoids_drips or result.is_empty()

  var shares = List<Share>()
  if not project.avoids_drips { return shares }
  for booking in strip_bookings(project.wall, places, project.painter, promised) {
    at_stage = places.filter(place => place.stage == booking.stage)
    shares.append(share_out(booking.area, project.wall, at_stage, project.painter).shares)
  }

  shares
}

fn erect_all(project: Project) -> (List<Setup>, List<SetAside>) {
  claim every setup in result.0 {
    is_within_kit(setup, project.kit) and keeps_off_forbidden_floor(setup.tower, project.wall)
  }

  claim is_permutation(towers_in(result.0, result.1), project.towers)
  claim are_in_his_order(result.0, project)
  claim every setup in result.0 { is_sound(setup, project.wall, project.kit) }
  claim are_as_erected(result.0, project)
  claim every aside in result.1 { not can_be_built(aside.tower, project.wall, project.kit) }

  var standing = List<Setup>(), set_aside = List<SetAside>()
  for tower in project.towers {
    setup = erect(tower, project.wall, project.kit) catch fault {
      set_aside.push(SetAside { tower, fault })
      continue
    }

    standing.push(setup)
  }

  (standing, set_aside)
}

fn places_of(setups: [Setup], wall: Wall) -> List<Place> {
  claim are_places_of(result, setups, wall)
  claim has_each_platform(result, setups)
  claim has_the_open_floor(result, setups.size, wall)

  var places = List<Place>()
  for stage, setup in setups {
    invariant every done in 0..stage {
      every stance in platforms_of(setups[done]) { places.has(Place { stage: done, stance }) }
    }

    places.append(platforms_of(setup).map(stance => Place { stage, stance }))
  }

  places + floor.treads(wall).map(tread => Place { stage: setups.size, stance: on_tread(tread) })
}
