// This proves that the switch and the order only change who paints what.
import ./coverage { Coverage, Place, accounts_for, has_each_point_once }
import ./project { Project }
import ./reach { Painter, can_reach }
import ./rect { Rect, covers }
import ./schedule { schedule_for }
import ./schedule_terms { are_as_erected, are_places_of, has_each_platform }
import ./setup { Setup }
import ./wall { Wall, is_hidden }

// The same plan, with the switch either way and the towers in any order.
spec fn is_rearranged(one: Project, other: Project) -> Bool {
  identical(one.wall, other.wall)
    and identical(one.kit, other.kit)
    and one.painter == other.painter
    and (every tower in one.towers { other.towers.has(tower) })
    and every tower in other.towers { one.towers.has(tower) }
}

// Whatever he does with the switch or the order, each scene misses the same wall.
pub proof fn the_same_wall_is_reached(one: Project, other: Project, at: Int, x: Int, y: Int) {
  require is_rearranged(one, other)
  claim if schedule_for(one) returns before and schedule_for(other) returns after {
    before.scenes.size == after.scenes.size
      and if 0 <= at < before.scenes.size {
        before.scenes[at].scene == after.scenes[at].scene
          and covers(before.scenes[at].coverage.missed, x, y)
            == covers(after.scenes[at].coverage.missed, x, y)
      }
  }

  stances_are_kept(one, other)
  stances_are_kept(other, one)
  if schedule_for(one) returns before and schedule_for(other) returns after {
    if 0 <= at < before.scenes.size {
      (first, second) = (before.scenes[at], after.scenes[at])
      prove first.scene == second.scene
      what_is_missed(first.coverage, first.scene.area, one.wall, before.places, one.painter, x, y)
      what_is_missed(second.coverage, first.scene.area, one.wall, after.places, one.painter, x, y)
    }
  }
}

// And the same faces have a place.
pub proof fn the_same_faces_have_a_place(one: Project, other: Project, at: Int) {
  require is_rearranged(one, other)
  claim if schedule_for(one) returns before and schedule_for(other) returns after {
    before.faces.size == after.faces.size
      and if 0 <= at < before.faces.size {
        before.faces[at].face == after.faces[at].face
          and (before.faces[at].place is none) == (after.faces[at].place is none)
      }
  }

  stances_are_kept(one, other)
  stances_are_kept(other, one)
  if schedule_for(one) returns before and schedule_for(other) returns after {
    prove before.faces.map(work => work.face) == after.faces.map(work => work.face)
    if 0 <= at < before.faces.size { prove before.faces[at].face == after.faces[at].face }
  }
}

proof fn what_is_missed(
  coverage: Coverage,
  area: Rect,
  wall: Wall,
  places: [Place],
  painter: Painter,
  x: Int,
  y: Int,
) {
  require accounts_for(coverage, area, wall, places, painter)
    and has_each_point_once(coverage, area)
  claim covers(coverage.missed, x, y)
    == (area.has(x, y)
      and (is_hidden(wall, x, y)
        or every place in places { not can_reach(painter, place.stance, x, y) }))
}

// Wherever he can stand in the one, he can stand in the other, at some stage.
spec fn have_stances_in(places: [Place], others: [Place]) -> Bool {
  every place in places {
    any same in others { same.stance == place.stance }
  }
}

proof fn stances_are_kept(one: Project, other: Project) {
  require is_rearranged(one, other)
  claim if schedule_for(one) returns before and schedule_for(other) returns after {
    have_stances_in(before.places, after.places)
  }

  if schedule_for(one) returns before and schedule_for(other) returns after {
    setups_follow_towers(before.setups, one, after.setups, other)
    places_follow_setups(before.places, before.setups, after.places, after.setups, one.wall)
  }
}

proof fn setups_follow_towers(
  setups: [Setup],
  one: Project,
  other_setups: [Setup],
  other: Project,
) {
  require is_rearranged(one, other)
  require are_as_erected(setups, one) and are_as_erected(other_setups, other)
  claim every setup in setups { other_setups.has(setup) }
}

proof fn places_follow_setups(
  places: [Place],
  setups: [Setup],
  others: [Place],
  other_setups: [Setup],
  wall: Wall,
) {
  require are_places_of(places, setups, wall) and are_places_of(others, other_setups, wall)
  require has_each_platform(others, other_setups)
  require every setup in setups { other_setups.has(setup) }
  claim have_stances_in(places, others)
}
