import ./helpers { kit_with, long_bay, rect }
import ./setup { erect }
import ./wall { Wall }

fn area_in(zone: [Rect]) -> Int { zone.sum(piece => piece.area()) }

test "the zones of a painter of 160 cm, on a platform at 2 m" {
  painter = Painter { height: 160 }
  [stance] = platforms_of(erect(long_bay(100, [4]), Wall(1000, 800), kit_with([])))[..]
    else panic("there's one platform")
  expect stance.sweep(painter) == rect(60, 200, 390, 400)
  expect stance.comfort(painter) == rect(110, 280, 340, 368)

  // The poles end at the guardrail, so he can reach over them.
  expect stance.shadows(painter) == [rect(90, 200, 110, 300), rect(340, 200, 360, 300)]
  expect area_in(stance.zone(painter, :stooping)) == (330 - 40) * 80
  expect area_in(stance.zone(painter, :stretching)) == 330 * 120 - 40 * 20 - 230 * 88
}

test "on the floor, no pole is in the way" {
  stance = on_tread(Tread { left: 100, right: 300, level: 20 })
  expect stance.reach(Painter { height: 160 }) == [rect(60, 20, 340, 220)]
  expect stance.comfort(Painter { height: 160 }) == rect(100, 100, 300, 188)
}
