import ./helpers { rect }

// He stoops below 80 cm, stretches above 168 cm, and reaches 200 cm.
const painter = Painter { height: 160 }
const bare_wall = Wall(1000, 800)

fn platform(stage: Int, left: Int, level: Int) -> Place {
  Place { stage, stance: Stance { left, right: left + 250, level, pole_top: 1000 } }
}

test "what's behind a pole is missed, until another setup reaches it" {
  scene = rect(200, 280, 380, 360)
  alone = share_out(scene, bare_wall, [platform(0, 100, 200)], painter)
  expect alone.missed == [rect(340, 280, 360, 360)]
  expect (alone.area_at(:comfortable), alone.area_at(:stretching)) == (140 * 80, 20 * 80)

  both = share_out(scene, bare_wall, [platform(0, 100, 200), platform(1, 300, 200)], painter)
  expect both.missed.is_empty() and both.stages() == [0, 1]
  expect (both.area_from(0), both.area_from(1)) == (140 * 80, 40 * 80)
}

test "a face needs one platform, and not two between them" {
  places = [platform(0, 100, 250), platform(1, 100, 200)]
  expect place_for_face(rect(150, 280, 190, 368), bare_wall, places, painter)?.stage == 1
  expect place_for_face(rect(150, 300, 190, 369), bare_wall, places, painter) is none
  expect place_for_face(rect(109, 300, 150, 340), bare_wall, places, painter) is none
}

type Decimetres = Int where 0 <= it <= 30

// This is worked out afresh, so that it shares nothing with the code.
fn plain_grade(left: Int, level: Int, x: Int, y: Int) -> Grade? {
  (across, up) = (x - left, y - level)
  if across is not -40..=-11 | 10..=239 | 260..=289 or up is not 0..=199 { return none }
  if up < 80 { return Grade.stooping }
  if up < 168 and across is 10..=239 { Grade.comfortable } else { Grade.stretching }
}

test "each point is shared out once, as easily as it can be" (
  corners: List<(Decimetres, Decimetres)>,
) {
  var places = List<Place>()
  for stage, (left, level) in corners { places.push(platform(stage, left * 10, level * 10)) }
  coverage = share_out(rect(0, 0, 500, 500), bare_wall, places, painter)
  expect coverage.missed_area() + Grade.all.sum(grade => coverage.area_at(grade)) == 500 * 500

  for x in 0..500 by 29 {
    for y in 0..500 by 31 {
      best = places
        .filter_map(place => plain_grade(place.stance.left, place.stance.level, x, y))
        .min_by(grade => Int(grade))
      given = coverage.shares.filter(share => share.area.has(x, y))
      expect given.size <= 1 and given.first()?.grade == best
    }
  }
}
