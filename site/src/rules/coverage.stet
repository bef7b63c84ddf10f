// Shares a part of the wall out among the places that the painter will stand.
import ./reach { Grade, Painter, Stance, can_reach, grade_at }
import ./rect { Rect, area_of, covers, depth_at, within, without }
import ./wall { Wall, is_hidden, is_in_full_view }

// `stage` counts from 0, in the order of the work.
pub data Place { stage: Int, stance: Stance }

// A piece of the wall, where it's painted from, and how easily.
pub data Share { place: Place, grade: Grade, area: Rect }

pub data Coverage { shares: List<Share>, missed: List<Rect> }

spec fn is_shared(shares: [Share], x: Int, y: Int) -> Bool {
  any share in shares { share.area.has(x, y) }
}

spec fn Coverage.holds(self, x: Int, y: Int) -> Bool {
  is_shared(@shares, x, y) or covers(@missed, x, y)
}

// All of a share can be painted from its place, as easily as it says.
spec fn is_true(share: Share, painter: Painter) -> Bool {
  every x: Int, y: Int {
    if share.area.has(x, y) { grade_at(painter, share.place.stance, x, y) == share.grade }
  }
}

pub spec fn are_true(shares: [Share], places: [Place], painter: Painter) -> Bool {
  every share in shares { places.has(share.place) and is_true(share, painter) }
}

// Every point of the area is either given to a place that reaches it, or is listed as missed. It's
// missed just when it's hidden, or none of the places reaches it.
pub spec fn accounts_for(
  coverage: Coverage,
  area: Rect,
  wall: Wall,
  places: [Place],
  painter: Painter,
) -> Bool {
  are_true(coverage.shares, places, painter) and every x: Int, y: Int {
    area.has(x, y) == coverage.holds(x, y)
      and not (is_shared(coverage.shares, x, y) and is_hidden(wall, x, y))
      and if covers(coverage.missed, x, y) and not is_hidden(wall, x, y) {
        every place in places { not can_reach(painter, place.stance, x, y) }
      }
  }
}

spec fn Coverage.depth(self, x: Int, y: Int) -> Int {
  @shares.count(share => share.area.has(x, y)) + depth_at(@missed, x, y)
}

// No point is painted twice, or is both painted and missed.
pub spec fn has_each_point_once(coverage: Coverage, area: Rect) -> Bool {
  every x: Int, y: Int {
    coverage.depth(x, y) == if area.has(x, y) { 1 } else { 0 }
  }
}

// No place would paint any of the share more easily.
pub spec fn is_easiest(share: Share, places: [Place], painter: Painter) -> Bool {
  every x: Int, y: Int {
    if share.area.has(x, y) {
      every place in places {
        not is_easier(grade_at(painter, place.stance, x, y), share.grade)
      }
    }
  }
}

// No other platform of its setup would, or no other part of the floor.
pub spec fn is_easiest_of_its_stage(share: Share, places: [Place], painter: Painter) -> Bool {
  every x: Int, y: Int {
    if share.area.has(x, y) {
      every place in places {
        place.stage != share.place.stage
          or not is_easier(grade_at(painter, place.stance, x, y), share.grade)
      }
    }
  }
}

spec fn is_easier(other: Grade?, grade: Grade) -> Bool {
  match grade {
    :comfortable => false
    :stooping => other == Grade.comfortable
    :stretching => other == Grade.comfortable or other == Grade.stooping
  }
}

fn offers_from(place: Place, grade: Grade, painter: Painter) -> List<Share> {
  claim every share in result {
    share.place == place and share.grade == grade and is_true(share, painter)
  }

  claim every x: Int, y: Int {
    if grade_at(painter, place.stance, x, y) == grade { is_shared(result, x, y) }
  }

  place.stance.zone(painter, grade).map(area => Share { place, grade, area })
}

// All that the places could paint at one grade. These overlap.
fn offers(places: [Place], grade: Grade, painter: Painter) -> List<Share> {
  claim are_true(result, places, painter)
  claim every share in result { share.grade == grade }
  claim every place in places {
    every x: Int, y: Int {
      if grade_at(painter, place.stance, x, y) == grade { is_shared(result, x, y) }
    }
  }

  var found = List<Share>()
  for place in places { found.append(offers_from(place, grade, painter)) }

  found
}

// All that the places could paint, with the easiest first, and then in the order of the places.
pub fn easiest_first(places: [Place], painter: Painter) -> List<Share> {
  offers(places, :comfortable, painter)
    + offers(places, :stooping, painter)
    + offers(places, :stretching, painter)
}

// Gives the offer whatever it has of what's still missed.
fn Coverage.accept(edit self, offer: Share) {
  claim every x: Int, y: Int {
    covers(@missed, x, y) == (covers(old @missed, x, y) and not offer.area.has(x, y))
  }

  claim every x: Int, y: Int { @holds(x, y) == (old self).holds(x, y) }
  claim every x: Int, y: Int { @depth(x, y) == (old self).depth(x, y) }
  claim every piece in @missed { not piece.is_empty() }
  claim every share in @shares {
    (old @shares).has(share)
      or (share.place == offer.place
        and share.grade == offer.grade
        and offer.area.encloses(share.area)
        and every x: Int, y: Int {
          if share.area.has(x, y) { covers(old @missed, x, y) }
        })
  }

  @shares.append(within(@missed, offer.area).map(area => Share { ..offer, area }))
  @missed = without(@missed, offer.area)
}

// Any point of the share that was promised to a place has gone to such a place.
pub spec fn honors(share: Share, promised: [Share]) -> Bool {
  every x: Int, y: Int {
    if share.area.has(x, y) and is_shared(promised, x, y) {
      any promise in promised { promise.place == share.place and promise.area.has(x, y) }
    }
  }
}

// Each point that's in view goes to the place that it's promised to, or else to the one that it's
// booked for. Any other goes to the place that paints it most easily, and a tie to the earliest.
pub fn share_out(
  area: Rect,
  wall: Wall,
  places: [Place],
  painter: Painter,
  promised: [Share] = [],
  booked: [Share] = [],
) -> Coverage {
  proved require are_true(promised, places, painter)
  proved require every promise in promised { promise.grade == :comfortable }
  proved require are_true(booked, places, painter)
  proved require every offer in booked { is_easiest_of_its_stage(offer, places, painter) }
  claim every share in result.shares { honors(share, promised) }
  claim accounts_for(result, area, wall, places, painter)
  claim has_each_point_once(result, area)
  claim every share in result.shares { is_easiest_of_its_stage(share, places, painter) }
  claim if booked.is_empty() {
    every share in result.shares { is_easiest(share, places, painter) }
  }

  claim if not area.is_empty() {
    every piece in result.missed { not piece.is_empty() }
  }

  in_turn = promised + booked + easiest_first(places, painter)
  sight = wall.sight_of(area)
  var coverage = Coverage { shares: [], missed: copy sight.in_view }
  for at, offer in in_turn {
    invariant are_true(coverage.shares, places, painter)
    invariant every x: Int, y: Int { coverage.holds(x, y) == covers(sight.in_view, x, y) }
    invariant every x: Int, y: Int { coverage.depth(x, y) == depth_at(sight.in_view, x, y) }
    invariant every x: Int, y: Int {
      not (covers(coverage.missed, x, y) and is_shared(in_turn[..at], x, y))
    }

    // Unless it's booked, whatever a place reaches more easily has been offered already.
    prove booked.has(offer) or every place in places {
      every x: Int, y: Int {
        if is_easier(grade_at(painter, place.stance, x, y), offer.grade) {
          is_shared(in_turn[..at], x, y)
        }
      }
    }

    if offer.area.meets(area) { coverage.accept(offer) }
  }

  coverage.missed.extend(sight.hidden)
  coverage
}

// The first place that has all of a face within comfortable reach, if none of the face is hidden.
// One that comes before `ready_stage` is taken only if there's no other.
pub fn place_for_face(
  face: Rect,
  wall: Wall,
  places: [Place],
  painter: Painter,
  ready_stage: Int = 0,
) -> Place? {
  claim if result is some(place) {
    places.has(place) and is_all_comfortable(face, place.stance, painter)
  }

  claim result is none or is_in_full_view(wall, face)
  claim if result is none and is_in_full_view(wall, face) {
    every place in places { not place.stance.comfort(painter).encloses(face) }
  }

  claim if result is none and is_in_full_view(wall, face) and not face.is_empty() {
    every place in places { not is_all_comfortable(face, place.stance, painter) }
  }

  if not wall.hiders_of(face).is_empty() { return none }
  first = try places.first_where(place => serves(place.stance, face, painter))
  places.first_where(place => place.stage >= ready_stage and serves(place.stance, face, painter))
    else first
}

fn serves(stance: Stance, face: Rect, painter: Painter) -> Bool {
  claim result == stance.comfort(painter).encloses(face)
  claim if not face.is_empty() { result == is_all_comfortable(face, stance, painter) }

  comfort = stance.comfort(painter)

  // Two opposite corners settle it.
  prove if is_all_comfortable(face, stance, painter) and not face.is_empty() {
    comfort.encloses(face)
  } by {
    prove grade_at(painter, stance, face.left, face.bottom) == Grade.comfortable
    prove grade_at(painter, stance, face.right - 1, face.top - 1) == Grade.comfortable
  }

  comfort.encloses(face)
}

// How far a face would have to rise, or fall if that's negative, to be comfortable from a place.
pub data NearMiss { place: Place, rise: Int }

// The place that comes nearest to serving a face, if any is within a hand's breadth or two.
pub fn near_miss(face: Rect, places: [Place], painter: Painter) -> NearMiss? {
  misses = places.filter_map(place => {
    comfort = place.stance.comfort(painter)
    rise = if face.bottom < comfort.bottom {
      comfort.bottom - face.bottom
    } else {
      comfort.top - face.top
    }

    if rise.abs() <= 20 and comfort.encloses(face.shifted(0, rise)) {
      NearMiss { place, rise }
    } else {
      none
    }
  })

  misses.min_by(miss => miss.rise.abs())
}

pub spec fn is_all_comfortable(face: Rect, stance: Stance, painter: Painter) -> Bool {
  every x: Int, y: Int {
    if face.has(x, y) { grade_at(painter, stance, x, y) == Grade.comfortable }
  }
}

pub fn Coverage.missed_area(self) -> Int { area_of(@missed) }

pub fn Coverage.area_at(self, grade: Grade) -> Int {
  @shares.sum(share => if share.grade == grade { share.area.area() } else { 0 })
}

pub fn Coverage.area_from(self, stage: Int) -> Int {
  @shares.sum(share => if share.place.stage == stage { share.area.area() } else { 0 })
}

pub fn Coverage.stages(self) -> List<Int> {
  var found = List<Int>()
  for share in @shares {
    if not found.has(share.place.stage) { found.push(share.place.stage) }
  }

  found.sorted()
}
