// The claims on reach judge each platform as if it were the only one. This proves that the others
// of its setup don't get in the way.
import ./coverage { Place }
import ./project { Project }
import ./reach { Grade, Painter, Stance, grade_at, is_platform_of }
import ./schedule { schedule_for }
import ./setup { Setup }
import ./soundness { leaves_headroom }

// The two are in one bay of one setup, and `upper` is the higher.
spec fn is_over(upper: Place, lower: Place) -> Bool {
  upper.stage == lower.stage
    and upper.stance.pole_top is not none
    and upper.stance.left == lower.stance.left
    and upper.stance.level > lower.stance.level
}

// A platform lies between the painter's feet and that height.
spec fn is_cut_off(place: Place, y: Int, places: [Place]) -> Bool {
  any other in places { is_over(other, place) and other.stance.level <= y }
}

// The painter is never sent to paint a scene or a face through a platform that's over his head.
pub proof fn nothing_is_painted_through_a_platform(project: Project, x: Int, y: Int) {
  claim if schedule_for(project) returns schedule {
    every work in schedule.faces {
      if work.place is some(place) and work.face.area.has(x, y) {
        not is_cut_off(place, y, schedule.places)
      }
    }
  }

  claim if schedule_for(project) returns schedule {
    every work in schedule.scenes {
      every share in work.coverage.shares {
        if share.area.has(x, y) { not is_cut_off(share.place, y, schedule.places) }
      }
    }
  }

  if schedule_for(project) returns schedule {
    prove every lower in schedule.places {
      every upper in schedule.places {
        if is_over(upper, lower) { is_well_above(upper.stance, lower.stance) }
      }
    } by {
      prove 0 <= lower.stage < schedule.setups.size
      platforms_are_apart(schedule.setups[lower.stage], upper.stance, lower.stance)
    }

    // What he could stretch to through the platform is easier from on top of it.
    prove every work in schedule.scenes {
      every share in work.coverage.shares {
        every upper in schedule.places {
          if share.area.has(x, y) and is_over(upper, share.place) { y < upper.stance.level }
        }
      }
    } by {
      prove grade_at(project.painter, share.place.stance, x, y) == share.grade
      prove is_well_above(upper.stance, share.place.stance)
      prove if upper.stance.level <= y {
        share.grade == :stretching
          and grade_at(project.painter, upper.stance, x, y) == Grade.stooping
      }
    }
  }
}

spec fn is_well_above(upper: Stance, lower: Stance) -> Bool {
  upper.level >= lower.level + 200
    and upper.right == lower.right
    and upper.pole_top == lower.pole_top
}

proof fn platforms_are_apart(setup: Setup, upper: Stance, lower: Stance) {
  require every bay in setup.tower.bays { leaves_headroom(bay) }
  require is_platform_of(setup, upper) and is_platform_of(setup, lower)
  require upper.left == lower.left and upper.level > lower.level
  claim is_well_above(upper, lower)
}
