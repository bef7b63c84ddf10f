// Who paints what when drips are to be avoided. This only chooses stages. `share_out` gives out the
// wall, so nothing here can change what's reached.
import ./coverage { Place, Share, easiest_first, place_for_face }
import ./job { whole_job }
import ./painted { painted_wall }
import ./reach { Painter }
import ./rect { Rect, within, without }
import ./wall { Item, Wall }

// A piece of the wall, and the stage at which it's to be painted.
pub data Booking { stage: Int, area: Rect }

// For each face's id, the stage by which all the reachable scene wall above it could be painted.
pub fn ready_stages(faces: [Item], wall: Wall, places: [Place], painter: Painter) -> Map<Int, Int> {
  (scenes, painted) = (whole_job(wall, painter).patches, painted_wall(wall))
  reached = places.flat_map(place => {
    place.stance.reach(painter).map(area => Booking { stage: place.stage, area })
  })

  // A face can only be painted from its own place, so the higher ones are settled first.
  var ready = Map<Int, Int>(), settled = Map<Int, Booking>()
  for face in faces.sorted_by(each => -each.area.top) {
    above = Rect { ..face.area, bottom: face.area.top, top: wall.height }
    higher = faces.filter_map(other => settled.get(other.id))
    to_paint = scenes + higher.flat_map(other => within(painted, other.area))
    chances = higher + reached.filter(chance => chance.area.meets(above))
    stage = last_stage_for(within(to_paint, above), chances)
    ready[face.id] = stage
    place = place_for_face(face.area, wall, places, painter, ready_stage: stage) else continue
    settled[face.id] = Booking { stage: place.stage, area: face.area }
  }

  ready
}

// Each point of the region goes to the first of the chances that has it, if any has.
fn last_stage_for(take region: List<Rect>, chances: [Booking]) -> Int {
  var waiting = region, last = 0
  for chance in chances {
    if not waiting.any(piece => piece.meets(chance.area)) { continue }
    waiting = without(waiting, chance.area)
    last = max(last, chance.stage)
  }

  last
}

// The scene wall of every strip that can be painted with nothing at risk. `promised` has the faces.
pub fn strip_bookings(
  wall: Wall,
  places: [Place],
  painter: Painter,
  promised: [Share],
) -> List<Booking> {
  painted = painted_wall(wall)
  scenes = whole_job(wall, painter).patches + promised.flat_map(face => within(painted, face.area))
  offers = easiest_first(places, painter)
  areas = scenes + (promised + offers).map(offer => offer.area)

  // From one edge to the next, the strips are all alike.
  edges = Set.of(areas.flat_map(area => [area.left, area.right])).keys().sorted()
  var booked = List<Booking>(), open = List<Booking>()
  for i in 1..edges.size {
    strip = Rect { ..wall.bounds(), left: edges[i - 1], right: edges[i] }
    bands = bands_in(
      within(scenes, strip),
      promised.filter(face => face.area.meets(strip)),
      offers.filter(offer => offer.area.meets(strip)),
    )

    // A booking grows to the right for as long as it can, which keeps them few.
    var next = bookings_down(bands)
    for earlier in open {
      if edit next.first_where(later => later.carries_on(earlier)) is some(later) {
        later.area.left = earlier.area.left
      } else {
        booked.push(earlier)
      }
    }

    open = next
  }

  booked + open
}

fn Booking.carries_on(self, earlier: Booking) -> Bool {
  @stage == earlier.stage and (@area.bottom, @area.top) == (earlier.area.bottom, earlier.area.top)
}

// A part of a strip whose points are all alike, and the stages that could paint it, easiest first.
type Band { area: Rect, stages: List<Int> }

// The reachable parts of one strip's scenes, from the top down.
fn bands_in(scenes: [Rect], faces: [Share], offers: [Share]) -> List<Band> {
  areas = scenes + (faces + offers).map(offer => offer.area)
  edges = Set.of(areas.flat_map(area => [area.bottom, area.top])).keys().sorted()
  var bands = List<Band>()
  for i in reverse 1..edges.size {
    scene = scenes.first_where(patch => patch.bottom < edges[i] <= patch.top) else continue
    area = Rect { ..scene, bottom: edges[i - 1], top: edges[i] }
    stages: List<Int> = if faces.first_where(face => face.area.meets(area)) is some(face) {
      [face.place.stage]
    } else {
      offers.filter(offer => offer.area.meets(area)).map(offer => offer.place.stage)
    }

    if not stages.is_empty() { bands.push(Band { area, stages }) }
  }

  bands
}

// There are none if the strip can't be painted from the top down.
fn bookings_down(bands: [Band]) -> List<Booking> {
  // The latest that each band can be painted, if all that's below it is to come no sooner.
  var latest = List.filled(bands.size + 1, Int.max_value())
  for i, band in reverse bands {
    latest[i] = band.stages.filter(stage => stage <= latest[i + 1]).max() else return []
  }

  var booked = List<Booking>(), earliest = 0
  for i, band in bands {
    stage = band.stages.first_where(each => earliest <= each <= latest[i])
      else panic("its latest stage will do")
    if booked.last() is some(last) and last.stage == stage and last.area.bottom == band.area.top {
      booked[booked.size - 1].area.bottom = band.area.bottom
    } else {
      booked.push(Booking { stage, area: band.area })
    }

    earliest = stage
  }

  booked
}
