// The terms in which `schedule_for` makes its claims. They're written apart from its code, so that
// one slip can't change both.
import ./coverage { Place, Share, is_all_comfortable }
import ./floor { Tread, can_stand_on }
import ./painted { Painted, is_painted_wall }
import ./project { Project }
import ./reach { Painter, Stance, is_platform_of, on_tread, platforms_of }
import ./rect { covers }
import ./schedule { FaceWork, SetAside }
import ./setup { Setup, erect }
import ./soundness { can_be_built }
import ./tower { Tower }
import ./wall { Wall, is_in_full_view }

// The places are all of the setups' platforms and all of the floor's treads, and nothing else.
pub spec fn are_places_of(places: [Place], setups: [Setup], wall: Wall) -> Bool {
  (every place in places {
    if 0 <= place.stage < setups.size {
      is_platform_of(setups[place.stage], place.stance)
    } else {
      place.stage == setups.size
        and any tread in floor.treads(wall) { place.stance == on_tread(tread) }
    }
  })
    and every stage, setup in setups {
      every stance in platforms_of(setup) { places.has(Place { stage, stance }) }
    }
    and every tread in floor.treads(wall) {
      places.has(Place { stage: setups.size, stance: on_tread(tread) })
    }
}

// This says that no platform is left out, without reference to how they're listed.
pub spec fn has_each_platform(places: [Place], setups: [Setup]) -> Bool {
  every stage, setup in setups {
    every stance: Stance {
      if is_platform_of(setup, stance) { places.has(Place { stage, stance }) }
    }
  }
}

pub spec fn is_part_of(stretch: Tread, stance: Stance) -> Bool {
  stance.pole_top is none
    and stance.level == stretch.level
    and stance.left <= stretch.left
    and stretch.right <= stance.right
}

// This says which floor is among the places, without reference to how it was found.
pub spec fn has_the_open_floor(places: [Place], floor_stage: Int, wall: Wall) -> Bool {
  (every place in places {
    if place.stage == floor_stage {
      stance = place.stance
      can_stand_on(wall, Tread { left: stance.left, right: stance.right, level: stance.level })
    }
  })
    and every stretch: Tread {
      if can_stand_on(wall, stretch) {
        any place in places { is_part_of(stretch, place.stance) }
      }
    }
}

pub spec fn towers_in(setups: [Setup], set_aside: [SetAside]) -> [Tower] {
  setups.map(setup => setup.tower) + set_aside.map(aside => aside.tower)
}

// No platform of the one is above every platform of the other.
pub spec fn is_no_higher(later: Setup, earlier: Setup) -> Bool {
  every bay in later.tower.bays {
    every rung in bay.rungs {
      any other in earlier.tower.bays {
        any high in other.rungs { later.base + rung * 50 <= earlier.base + high * 50 }
      }
    }
  }
}

// Whether a tower stands, and on what frames, depends on the wall and the kit and on nothing else.
pub spec fn are_as_erected(setups: [Setup], project: Project) -> Bool {
  (every setup in setups {
    project.towers.has(setup.tower)
      and can_be_built(setup.tower, project.wall, project.kit)
      and erect(setup.tower, project.wall, project.kit) returns erected
      and erected == setup
  })
    and every tower in project.towers {
      if can_be_built(tower, project.wall, project.kit) {
        any setup in setups { setup.tower == tower }
      }
    }
}

pub spec fn are_in_his_order(setups: [Setup], project: Project) -> Bool {
  setups.map(setup => setup.tower)
    == project.towers.filter(tower => can_be_built(tower, project.wall, project.kit))
}

// It has a place that has all of it in comfort, or else it's hidden or no place has.
pub spec fn is_placed_if_possible(
  work: FaceWork,
  wall: Wall,
  places: [Place],
  painter: Painter,
) -> Bool {
  match work.place {
    some(place) => places.has(place) and is_all_comfortable(work.face.area, place.stance, painter)
    none => not is_in_full_view(wall, work.face.area) or every place in places {
      not place.stance.comfort(painter).encloses(work.face.area)
        and not is_all_comfortable(work.face.area, place.stance, painter)
    }
  }
}

// Where a share has some of a fine face that has a place, it's painted from that face's place. If
// faces overlap, it's from that of one of them.
pub spec fn keeps_faces_whole(share: Share, faces: [FaceWork]) -> Bool {
  every x: Int, y: Int {
    if share.area.has(x, y)
        and any work in faces { work.place is not none and work.face.area.has(x, y) } {
      any work in faces { work.place == share.place and work.face.area.has(x, y) }
    }
  }
}

// Each point of the painted wall stays finished, or is painted with a fine face from that face's
// place.
pub spec fn is_kept_but_for_faces(painted: Painted, wall: Wall, faces: [FaceWork]) -> Bool {
  (every x: Int, y: Int {
    (covers(painted.finished, x, y) or any share in painted.faces { share.area.has(x, y) })
      == is_painted_wall(wall, x, y)
  })
    and (every x: Int, y: Int {
      if covers(painted.finished, x, y) {
        every work in faces { work.place is none or not work.face.area.has(x, y) }
      }
    })
    and every share in painted.faces {
      any work in faces {
        work.place == share.place and work.face.area.encloses(share.area)
      }
    }
}
