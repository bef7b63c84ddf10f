// Drags that are aimed at the window, as a hand's are, and not at the drawing.
import random
import test_tabs { BrowserTab, css }
import ../helpers { click_at, open_with, saved_in }
import ../rules/helpers as rules { kit_with, long_bay, project_with, rect, wall_with }
import ../rules/project { Project }
import ../rules/wall as walls { Kind }

with test_tabs

// Nothing but the tower is on the grid, so it shows if a drag snaps what it should only shift.
fn church() -> Project {
  things = [
    (Kind.scene, rect(223, 304, 427, 506)),
    (Kind.face, rect(553, 402, 617, 478)),
    (Kind.step, rect(703, 0, 787, 124)),
    (Kind.fixture, rect(824, 0, 896, 152)),
    (Kind.off_limits, rect(603, 0, 677, 10)),
  ]
  project_with(wall_with(1000, 700, things), kit_with([]), [long_bay(200, [6])])
}

fn open_in_any_window(edit rng: random.Rng) -> (BrowserTab, (Int, Int)) {
  window = (rng.between(700, 1900), rng.between(650, 1000))
  tab = open_with(church())
  tab.resize(window.0, window.1)
  (tab, window)
}

fn aim_at_pixel(tab: BrowserTab, x: F64, y: F64) {
  scrolled = tab.bounding_box(css("html"))
  tab.point_at(css("html"), x - scrolled.x, y - scrolled.y)
}

// Presses at a point of the wall, wanders off, and lets go so many centimetres from the press.
// Meanwhile the window narrows, so that the drawing moves or shrinks under the pointer.
fn drag_by(tab: BrowserTab, window: (Int, Int), from: (Int, Int), by: (Int, Int)) {
  (shown, box) = (view_of(church().wall), tab.bounding_box(css("#board")))
  scale = box.width / F64(shown.width())
  (x, y) = (box.x + F64(from.0 - shown.left) * scale, box.y + F64(shown.top - from.1) * scale)

  aim_at_pixel(tab, x, y)
  tab.pointer_down()
  aim_at_pixel(tab, x + 40.0, y - 30.0)
  tab.resize(window.0 - 60, window.1)
  aim_at_pixel(tab, x + F64(by.0) * scale, y - F64(by.1) * scale)
  tab.pointer_up()
  tab.resize(window.0, window.1)
}

// The first is back where it began.
fn offsets(edit rng: random.Rng) -> [(Int, Int); 2] {
  [(0, 0), (rng.between(-4, 4) * 10, rng.between(-4, 4) * 10)]
}

test "in any window, selected or not, an item moves just as far as the pointer" {
  set_time_limit(120s)
  at = each(0..5)
  var rng = random.new(u64(at))
  (tab, window) = open_in_any_window(edit rng)
  tab.click("Wall")
  item = church().wall.items[at]
  from = (item.area.middle_x(), if item.kind == :off_limits { -12 } else { item.area.middle_y() })
  for is_selected in [false, true] {
    for (across, up) in offsets(edit rng) {
      if is_selected { click_at(tab, from.0, from.1) } else { tab.press("escape") }
      drag_by(tab, window, from, (across, up))
      moved = item.area.shifted(across, if item.kind.is_on_floor { 0 } else { up })
      expect saved_in(tab).wall.items[at].area == moved
      if moved != item.area { tab.click("Undo") }
      expect tab.is_disabled("Undo")
    }
  }
}

test "so does a corner, wherever it's picked up" {
  set_time_limit(120s)
  at = each(0..5)
  var rng = random.new(u64(at))
  (tab, window) = open_in_any_window(edit rng)
  item = church().wall.items[at]
  for label in ["Wall", item.name] { tab.click(label) }
  has_height = item.kind != :off_limits
  for (across, up) in offsets(edit rng) {
    from = (
      item.area.right + rng.between(-12, 12),
      rng.between(-12, 12) + if has_height { item.area.top } else { 0 },
    )
    drag_by(tab, window, from, (across, up))
    (right, top) = (item.area.right + across, item.area.top + if has_height { up } else { 0 })
    expect saved_in(tab).wall.items[at].area == rect(item.area.left, item.area.bottom, right, top)
  }
}

test "so do a tower, a platform, and the far corner of something that's being drawn" {
  set_time_limit(120s)
  var rng = random.new(u64(each(0..3)))
  (tab, window) = open_in_any_window(edit rng)
  for from in [(300, 150), (300, 300)] { drag_by(tab, window, from, (0, 0)) }
  expect tab.is_disabled("Undo")

  (across, rungs) = (rng.between(-9, 9) * 10, rng.between(-3, 3))
  drag_by(tab, window, (330, 300), (0, rungs * 50))
  drag_by(tab, window, (330, 50), (across, 0))
  [tower] = saved_in(tab).towers[..] else panic("he has one")
  expect tower.left == 200 + across and tower.bays[0].rungs == [6 + rungs]

  for label in ["Wall", "Scene"] { tab.click(label) }
  drag_by(tab, window, (700, 500), (200 + across, 100))
  expect saved_in(tab).wall.items.last()?.area == rect(700, 500, 900 + across, 600)
}
