// The order of the work, and who paints what. The page draws nothing about a plan that doesn't come
// from here, so the rules hold whether a tower was proposed, placed by hand or read from a file.
import ./coverage {
  Coverage, Place, Share, accounts_for, are_true, has_each_point_once, is_easiest,
  is_easiest_of_its_stage, is_all_comfortable, place_for_face, share_out,
}
import ./drips { Booking, ready_stages, strip_bookings }
import ./floor { Tread, can_stand_on }
import ./kit { Part }
import ./order { moves_in, top_down }
import ./painted { Painted, is_painted_wall, painted_around }
import ./pieces { count_in }
import ./project { Project }
import ./reach {
  Grade, Painter, Stance, can_reach, is_platform_of, on_platform, on_tread, platforms_of,
}
import ./rect { Rect, area_of, covers, depth_at, union }
import ./risk { is_at_risk, risk_in }
import ./setup { Fault, Setup, erect, is_within_kit, keeps_off_forbidden_floor }
import ./soundness { can_be_built, is_sound }
import ./tower { Tower, have_the_same_legs }
import ./wall { Item, Wall, is_hidden, is_in_full_view, needs_a_place }

// A tower that a later change to the wall or the kit has ruled out. It counts for nothing.
pub data SetAside { tower: Tower, fault: Fault }

pub data SceneWork { scene: Item, coverage: Coverage }
pub data FaceWork { face: Item, place: Place? }

// There's a stage for each setup, and a last one for what's painted from the floor. The scenes and
// the faces are those that are left to paint.
pub type Schedule {
  pub readonly setups: List<Setup>,
  pub readonly set_aside: List<SetAside>,
  pub readonly places: List<Place>,
  pub readonly scenes: List<SceneWork>,
  pub readonly faces: List<FaceWork>,
  pub readonly painted: Painted,
  pub readonly avoids_drips: Bool,
}
  claim every work in @scenes {
    every piece in work.coverage.missed { not piece.is_empty() }
  }

// The places are all of the setups' platforms and all of the floor's treads, and nothing else.
pub spec fn are_places_of(places: [Place], setups: [Setup], wall: Wall) -> Bool {
  (every place in places {
    if 0 <= place.stage < setups.size {
      is_platform_of(setups[place.stage], place.stance)
    } else {
      place.stage == setups.size
        and any tread in floor.treads(wall) { place.stance == on_tread(tread) }
    }
  })
    and every stage, setup in setups {
      every stance in platforms_of(setup) { places.has(Place { stage, stance }) }
    }
    and every tread in floor.treads(wall) {
      places.has(Place { stage: setups.size, stance: on_tread(tread) })
    }
}

// This says that no platform is left out, without reference to how they're listed.
pub spec fn has_each_platform(places: [Place], setups: [Setup]) -> Bool {
  every stage, setup in setups {
    every stance: Stance {
      if is_platform_of(setup, stance) { places.has(Place { stage, stance }) }
    }
  }
}

spec fn is_part_of(stretch: Tread, stance: Stance) -> Bool {
  stance.pole_top is none
    and stance.level == stretch.level
    and stance.left <= stretch.left
    and stretch.right <= stance.right
}

// This says which floor is among the places, without reference to how it was found.
spec fn has_the_open_floor(places: [Place], floor_stage: Int, wall: Wall) -> Bool {
  (every place in places {
    if place.stage == floor_stage {
      stance = place.stance
      can_stand_on(wall, Tread { left: stance.left, right: stance.right, level: stance.level })
    }
  })
    and every stretch: Tread {
      if can_stand_on(wall, stretch) {
        any place in places { is_part_of(stretch, place.stance) }
      }
    }
}

spec fn towers_in(setups: [Setup], set_aside: [SetAside]) -> [Tower] {
  setups.map(setup => setup.tower) + set_aside.map(aside => aside.tower)
}

// No platform of the one is above every platform of the other.
spec fn is_no_higher(later: Setup, earlier: Setup) -> Bool {
  every bay in later.tower.bays {
    every rung in bay.rungs {
      any other in earlier.tower.bays {
        any high in other.rungs { later.base + rung * 50 <= earlier.base + high * 50 }
      }
    }
  }
}

// Whether a tower stands, and on what frames, depends on the wall and the kit and on nothing else.
pub spec fn are_as_erected(setups: [Setup], project: Project) -> Bool {
  (every setup in setups {
    project.towers.has(setup.tower)
      and can_be_built(setup.tower, project.wall, project.kit)
      and erect(setup.tower, project.wall, project.kit) returns erected
      and erected == setup
  })
    and every tower in project.towers {
      if can_be_built(tower, project.wall, project.kit) {
        any setup in setups { setup.tower == tower }
      }
    }
}

spec fn are_in_his_order(setups: [Setup], project: Project) -> Bool {
  setups.map(setup => setup.tower)
    == project.towers.filter(tower => can_be_built(tower, project.wall, project.kit))
}

// Where a share has some of a fine face that has a place, it's painted from that face's place. If
// faces overlap, it's from that of one of them.
spec fn keeps_faces_whole(share: Share, faces: [FaceWork]) -> Bool {
  every x: Int, y: Int {
    if share.area.has(x, y)
        and any work in faces { work.place is not none and work.face.area.has(x, y) } {
      any work in faces { work.place == share.place and work.face.area.has(x, y) }
    }
  }
}

// Each point of the painted wall stays finished, or is painted with a fine face from that face's
// place.
pub spec fn is_kept_but_for_faces(painted: Painted, wall: Wall, faces: [FaceWork]) -> Bool {
  (every x: Int, y: Int {
    (covers(painted.finished, x, y) or any share in painted.faces { share.area.has(x, y) })
      == is_painted_wall(wall, x, y)
  })
    and (every x: Int, y: Int {
      if covers(painted.finished, x, y) {
        every work in faces { work.place is none or not work.face.area.has(x, y) }
      }
    })
    and every share in painted.faces {
      any work in faces {
        work.place == share.place and work.face.area.encloses(share.area)
      }
    }
}

pub fn schedule_for(project: Project) -> Schedule {
  spec wall = project.wall
  spec painter = project.painter
  claim every setup in result.setups {
    is_within_kit(setup, project.kit) and keeps_off_forbidden_floor(setup.tower, wall)
  }

  claim project.avoids_drips or every i in 1..result.setups.size {
    result.setups[i - 1].top_level() >= result.setups[i].top_level()
  }

  claim project.avoids_drips or every stage in 1..result.setups.size {
    is_no_higher(result.setups[stage], result.setups[stage - 1])
  }

  claim result.avoids_drips == project.avoids_drips
  claim if project.avoids_drips { are_in_his_order(result.setups, project) }

  // Each tower is either a setup or is set aside, once, and it's set aside only if it has to be.
  claim result.setups.size + result.set_aside.size == project.towers.size
  claim is_permutation(towers_in(result.setups, result.set_aside), project.towers)
  claim every setup in result.setups { is_sound(setup, wall, project.kit) }
  claim are_as_erected(result.setups, project)
  claim every aside in result.set_aside { not can_be_built(aside.tower, wall, project.kit) }

  claim are_places_of(result.places, result.setups, wall)
  claim has_each_platform(result.places, result.setups)
  claim has_the_open_floor(result.places, result.setups.size, wall)
  claim result.scenes.map(work => work.scene)
    == wall.items.filter(item => item.kind == :scene and not item.is_painted)
  claim every work in result.scenes {
    accounts_for(work.coverage, work.scene.area, wall, result.places, painter)
  }

  claim every work in result.scenes {
    has_each_point_once(work.coverage, work.scene.area) and every share in work.coverage.shares {
      is_easiest_of_its_stage(share, result.places, painter)
    }
  }

  claim project.avoids_drips or every work in result.scenes {
    every share in work.coverage.shares { is_easiest(share, result.places, painter) }
  }

  claim result.faces.map(work => work.face) == wall.items.filter(item => needs_a_place(item, wall))
  claim every work in result.faces { is_placed_if_possible(work, wall, result.places, painter) }

  claim every work in result.scenes {
    every share in work.coverage.shares { keeps_faces_whole(share, result.faces) }
  }

  claim is_kept_but_for_faces(result.painted, wall, result.faces)

  // The painter is never sent to paint wall that's behind a fixture or a step.
  claim every work in result.scenes {
    every share in work.coverage.shares { is_in_full_view(wall, share.area) }
  }

  claim every work in result.faces { work.place is none or is_in_full_view(wall, work.face.area) }

  // The painter is never told that something is out of reach, or that a face has no place, when he
  // could do it from the floor and nothing hides it.
  claim every stretch: Tread {
    if can_stand_on(wall, stretch) {
      every work in result.scenes {
        every x: Int, y: Int {
          if covers(work.coverage.missed, x, y) and can_reach(painter, on_tread(stretch), x, y) {
            is_hidden(wall, x, y)
          }
        }
      }
    }
  }

  claim every stretch: Tread {
    if can_stand_on(wall, stretch) {
      every work in result.faces {
        if work.place is none and is_all_comfortable(work.face.area, on_tread(stretch), painter) {
          not is_in_full_view(wall, work.face.area)
        }
      }
    }
  }

  (standing, set_aside) = erect_all(project)
  setups = if project.avoids_drips { standing } else { top_down(standing) }

  // Each setup has a platform, so its top level is that of a real one.
  prove every stage in 1..setups.size {
    project.avoids_drips or is_no_higher(setups[stage], setups[stage - 1])
  } by {
    prove setups[stage - 1].tower.top_rung() >= 1 by {
      prove every bay in setups[stage - 1].tower.bays {
        bay.rungs.is_empty() or 1 <= bay.rungs[0] <= setups[stage - 1].tower.top_rung()
      }
    }
  }

  places = places_of(setups, project.wall)
  faces = faces_placed(project, places)
  scenes = scenes_shared(project, places, faces)

  // A face that's comfortable from part of a tread is comfortable from the whole of it.
  prove every stretch: Tread {
    every place in places {
      every work in faces {
        if is_part_of(stretch, place.stance)
            and is_all_comfortable(work.face.area, on_tread(stretch), painter) {
          is_all_comfortable(work.face.area, place.stance, painter)
        }
      }
    }
  }

  painted = painted_under(faces, project.wall)
  Schedule { setups, set_aside, places, scenes, faces, painted, avoids_drips: project.avoids_drips }
}

pub fn with_drips_allowed(project: Project) -> Project {
  Project { ..project, avoids_drips: false, remembers_order: true }
}

// Unless the painter's order is remembered, it starts as the one that he's been shown.
pub fn with_drips_avoided(project: Project) -> Project {
  claim identical(result, Project {
    ..project,
    towers: result.towers,
    avoids_drips: true,
    remembers_order: false,
  })

  claim is_permutation(result.towers, project.towers)

  if project.remembers_order {
    return Project { ..project, avoids_drips: true, remembers_order: false }
  }

  shown = schedule_for(project)
  towers = shown.setups.map(setup => setup.tower) + shown.set_aside.map(aside => aside.tower)
  Project { ..project, towers, avoids_drips: true }
}

// It has a place that has all of it in comfort, or else it's hidden or no place has.
spec fn is_placed_if_possible(
  work: FaceWork,
  wall: Wall,
  places: [Place],
  painter: Painter,
) -> Bool {
  match work.place {
    some(place) => places.has(place) and is_all_comfortable(work.face.area, place.stance, painter)
    none => not is_in_full_view(wall, work.face.area) or every place in places {
      not place.stance.comfort(painter).encloses(work.face.area)
        and not is_all_comfortable(work.face.area, place.stance, painter)
    }
  }
}

fn faces_placed(project: Project, places: [Place]) -> List<FaceWork> {
  claim result.map(work => work.face)
    == project.wall.items.filter(item => needs_a_place(item, project.wall))
  claim every work in result {
    is_placed_if_possible(work, project.wall, places, project.painter)
  }

  claim every work in result {
    work.place is none or is_in_full_view(project.wall, work.face.area)
  }

  faces = project.wall.faces_left()
  ready = if project.avoids_drips {
    ready_stages(faces, project.wall, places, project.painter)
  } else {
    Map<Int, Int>()
  }

  faces.map(face => FaceWork {
    face,
    place: place_for_face(
      face.area,
      project.wall,
      places,
      project.painter,
      ready_stage: ready.get(face.id) else 0,
    ),
  })
}

fn scenes_shared(project: Project, places: [Place], faces: [FaceWork]) -> List<SceneWork> {
  spec wall = project.wall
  spec painter = project.painter
  proved require every work in faces { is_placed_if_possible(work, wall, places, painter) }
  claim result.map(work => work.scene)
    == wall.items.filter(item => item.kind == :scene and not item.is_painted)
  claim every work in result {
    accounts_for(work.coverage, work.scene.area, wall, places, painter)
  }

  claim every work in result { has_each_point_once(work.coverage, work.scene.area) }
  claim every work in result {
    every piece in work.coverage.missed { not piece.is_empty() }
  }

  claim every work in result {
    every share in work.coverage.shares { is_easiest_of_its_stage(share, places, painter) }
  }

  claim project.avoids_drips or every work in result {
    every share in work.coverage.shares { is_easiest(share, places, painter) }
  }

  claim every work in result {
    every share in work.coverage.shares { keeps_faces_whole(share, faces) }
  }

  promised = shares_for(faces)
  booked = booked_shares(project, places, promised)
  project.wall.scenes_left().map(scene => SceneWork {
    scene,
    coverage: share_out(scene.area, project.wall, places, project.painter, promised, booked),
  })
}

fn painted_under(faces: [FaceWork], wall: Wall) -> Painted {
  claim is_kept_but_for_faces(result, wall, faces)

  painted_around(wall, shares_for(faces))
}

pub fn shares_for(faces: [FaceWork]) -> List<Share> {
  faces.filter_map(work => Share {
    place: try work.place,
    grade: :comfortable,
    area: work.face.area,
  })
}

// Within its stage, each booking goes to the place that paints it most easily.
fn booked_shares(project: Project, places: [Place], promised: [Share]) -> List<Share> {
  claim are_true(result, places, project.painter)
  claim every share in result { is_easiest_of_its_stage(share, places, project.painter) }
  claim project.avoids_drips or result.is_empty()

  var shares = List<Share>()
  if not project.avoids_drips { return shares }
  for booking in strip_bookings(project.wall, places, project.painter, promised) {
    at_stage = places.filter(place => place.stage == booking.stage)
    shares.append(share_out(booking.area, project.wall, at_stage, project.painter).shares)
  }

  shares
}

fn erect_all(project: Project) -> (List<Setup>, List<SetAside>) {
  claim every setup in result.0 {
    is_within_kit(setup, project.kit) and keeps_off_forbidden_floor(setup.tower, project.wall)
  }

  claim result.0.size + result.1.size == project.towers.size
  claim is_permutation(towers_in(result.0, result.1), project.towers)
  claim are_in_his_order(result.0, project)
  claim every setup in result.0 { is_sound(setup, project.wall, project.kit) }
  claim are_as_erected(result.0, project)
  claim every aside in result.1 { not can_be_built(aside.tower, project.wall, project.kit) }

  var standing = List<Setup>(), set_aside = List<SetAside>()
  for tower in project.towers {
    setup = erect(tower, project.wall, project.kit) catch fault {
      set_aside.push(SetAside { tower, fault })
      continue
    }

    standing.push(setup)
  }

  (standing, set_aside)
}

fn places_of(setups: [Setup], wall: Wall) -> List<Place> {
  claim are_places_of(result, setups, wall)
  claim has_each_platform(result, setups)
  claim has_the_open_floor(result, setups.size, wall)

  var places = List<Place>()
  for stage, setup in setups {
    invariant every done in 0..stage {
      every stance in platforms_of(setups[done]) { places.has(Place { stage: done, stance }) }
    }

    places.append(platforms_of(setup).map(stance => Place { stage, stance }))
  }

  places + floor.treads(wall).map(tread => Place { stage: setups.size, stance: on_tread(tread) })
}

pub fn Schedule.floor_stage(self) -> Int { @setups.size }

pub fn Schedule.stage_of(self, tower_id: Int) -> Int? {
  @setups.find_where(setup => setup.tower.id == tower_id)
}

pub fn Schedule.move_count(self) -> Int {
  claim result == range_list(1, @setups.size)
    .count(stage => not have_the_same_legs(@setups[stage].tower, @setups[stage - 1].tower))

  moves_in(@setups)
}

// The most that any one setup uses, which is how many have to be borrowed.
pub fn Schedule.most_needed(self, part: Part) -> Int {
  claim every setup in @setups { count_in(setup, part) <= result }
  claim if @setups.is_empty() {
    result == 0
  } else {
    any setup in @setups { count_in(setup, part) == result }
  }

  @setups.map(setup => setup.needs(part)).max() else 0
}

// It's none for a scene that's already painted.
pub fn Schedule.coverage_of(self, scene: Item) -> read Coverage? {
  @scenes.first_where(work => work.scene.id == scene.id)?.coverage
}

pub fn Schedule.shares(self) -> List<Share> { @scenes.flat_map(work => work.coverage.shares) }
pub fn Schedule.missed(self) -> List<Rect> { @scenes.flat_map(work => work.coverage.missed) }

// All the painting that's done on the wall of a scene, even a ticked one.
pub fn Schedule.brushwork(self) -> List<Share> { @shares() + @painted.faces }

// The places that something is painted from.
pub fn Schedule.busy_places(self) -> Set<Place> {
  Set.of(@shares().map(share => share.place) + @faces.filter_map(work => work.place))
}

pub fn Schedule.faces_at(self, stage: Int) -> List<FaceWork> {
  @faces.filter(work => work.place?.stage == stage)
}

// Where scenes overlap, these count the wall once.
pub fn Schedule.scene_area(self) -> Int { area_of(union(@scenes.map(work => work.scene.area))) }
pub fn Schedule.missed_area(self) -> Int { area_of(union(@missed())) }

pub fn Schedule.area_at(self, grade: Grade) -> Int {
  area_of(union(@shares().filter(share => share.grade == grade).map(share => share.area)))
}

spec fn Schedule.is_at_risk(self, x: Int, y: Int) -> Bool {
  is_at_risk(@painted.finished, @brushwork(), x, y)
}

// The wall that later work may drip on, in pieces that don't overlap.
pub fn Schedule.at_risk(self) -> List<Rect> {
  claim every x: Int, y: Int {
    depth_at(result, x, y) == if @is_at_risk(x, y) { 1 } else { 0 }
  }

  union(risk_in(@painted.finished, @brushwork()))
}

pub fn Schedule.unreachable_scenes(self) -> List<SceneWork> {
  claim every work in @scenes {
    every x: Int, y: Int {
      if covers(work.coverage.missed, x, y) { result.has(work) }
    }
  }

  // No scene is listed for nothing.
  claim every work in result {
    @scenes.has(work) and any x: Int, y: Int { covers(work.coverage.missed, x, y) }
  }

  prove every work in @scenes {
    if work.coverage.missed.first() is some(piece) {
      covers(work.coverage.missed, piece.left, piece.bottom)
    }
  }

  @scenes.filter(work => not work.coverage.missed.is_empty())
}

pub fn Schedule.unserved_faces(self) -> List<FaceWork> {
  claim every work in @faces { result.has(work) == (work.place is none) }
  claim every work in result { @faces.has(work) }

  @faces.filter(work => work.place is none)
}

// Something is left out, and no tower could help, since it's all behind fixtures and steps.
pub fn Schedule.lacks_only_hidden_wall(self, wall: Wall) -> Bool {
  (missed, faces) = (@missed(), @unserved_faces())
  not (missed.is_empty() and faces.is_empty())
    and missed.all(piece => wall.sight_of(piece).in_view.is_empty())
    and faces.all(work => not wall.hiders_of(work.face.area).is_empty())
}

pub fn Schedule.is_complete(self) -> Bool {
  claim result
    == ((every work in @scenes { work.coverage.missed.is_empty() })
      and (every work in @faces { work.place is not none })
      and not (@avoids_drips and any x: Int, y: Int { @is_at_risk(x, y) }))

  @unreachable_scenes().is_empty()
    and @unserved_faces().is_empty()
    and not (@avoids_drips and @has_risk())
}

fn Schedule.has_risk(self) -> Bool {
  claim result == any x: Int, y: Int { @is_at_risk(x, y) }

  piece = risk_in(@painted.finished, @brushwork()).first_where(each => not each.is_empty())
    else return false
  prove @is_at_risk(piece.left, piece.bottom)
  true
}

// The painter who's told that his plan is complete never finds a part of a scene that he can't get
// to, or a fine face that he has to stoop or stretch for, among those that are left to paint.
pub proof fn a_complete_plan_can_be_painted(project: Project, item: Item) {
  require project.wall.items.has(item)

  spec is_scene_left = item.kind == :scene and not item.is_painted
  spec is_face_left = needs_a_place(item, project.wall)
  claim if schedule_for(project) returns schedule {
    if schedule.is_complete() and is_scene_left {
      every x: Int, y: Int {
        if item.area.has(x, y) {
          any place in schedule.places { can_reach(project.painter, place.stance, x, y) }
        }
      }
    }
  }

  claim if schedule_for(project) returns schedule {
    if schedule.is_complete() and is_face_left {
      any place in schedule.places { is_all_comfortable(item.area, place.stance, project.painter) }
    }
  }

  claim if schedule_for(project) returns schedule {
    if schedule.is_complete() and (is_scene_left or is_face_left) {
      is_in_full_view(project.wall, item.area)
    }
  }

  if schedule_for(project) returns schedule {
    prove if is_scene_left {
      any work in schedule.scenes { work.scene == item }
    }

    prove every work in schedule.scenes {
      every x: Int, y: Int {
        if work.coverage.missed.is_empty() and work.scene.area.has(x, y) {
          any share in work.coverage.shares {
            share.area.has(x, y) and can_reach(project.painter, share.place.stance, x, y)
          }
        }
      }
    }
  }
}

// The painter who has asked to avoid drips, and is told that his plan is complete, is never sent to
// paint above work that he finished at an earlier stage.
pub proof fn a_complete_plan_drips_on_nothing(project: Project, x: Int, low: Int, high: Int) {
  require project.avoids_drips and low < high
  claim if schedule_for(project) returns schedule {
    if schedule.is_complete() {
      every lower in schedule.scenes {
        every finished in lower.coverage.shares {
          every upper in schedule.scenes {
            every wet in upper.coverage.shares {
              if finished.area.has(x, low) and wet.area.has(x, high) {
                wet.place.stage <= finished.place.stage
              }
            }
          }
        }
      }
    }
  }

  if schedule_for(project) returns schedule {
    prove every work in schedule.scenes {
      every share in work.coverage.shares { schedule.brushwork().has(share) }
    }

    prove schedule.is_complete() == false or not schedule.is_at_risk(x, low)
  }
}
