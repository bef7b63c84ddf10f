// The warning for a step that's more than 1 m up, on the screen and on the sheet.
import random
import test_tabs { BrowserTab, css, open_tab }
import ./helpers { open_with, totals }
import ./rules/helpers as rules { avoiding_drips, long_bay, plain_church, rect, ticked }
import ./rules/project { Project }
import ./rules/rect as rects { Rect }
import ./rules/schedule { schedule_for }
import ./rules/wall { Item, Kind }
import ./words { metres }

with test_tabs

// It has to be at the floor's stage, and the same in both places.
fn warnings(tab: BrowserTab) -> List<Text> {
  for label in ["Setups", "Floor"] { tab.click(label) }
  on_screen = tab.texts(css(".panel .high-step"))
  tab.click("Sheet")
  expect tab.texts(css(".stage:last-of-type .high-step")) == on_screen
  expect tab.count(css(".high-step")) == on_screen.size
  on_screen
}

fn warning(name: Str, height: Str) -> Text {
  "The painter stands on “{name}”, {height} above the main floor. Check that there's a safe way up and a rail."
}

fn open_with_ledge(height: Int, bottom: Int, top: Int) -> BrowserTab {
  var church = avoiding_drips(plain_church([(Kind.scene, rect(100, bottom, 300, top))]))
  expect church.wall.put(Item {
    id: 2,
    kind: :step,
    name: "Ledge",
    area: rect(100, 0, 300, height),
  })

  open_with(church)
}

test "a ledge that he paints from is named with its height, until its scene is ticked" {
  tab = open_with_ledge(300, 300, 500)
  expect totals(tab) == ["0", "0", "100%", "46%"]
  expect warnings(tab) == [warning("Ledge", "3.0 m")]

  for label in ["Wall", "Scene 1", "Already painted"] { tab.click(label) }
  expect warnings(tab).is_empty()
}

test "there's a warning at 1.1 m, and none at 1 m or in the sample" {
  expect warnings(open_with_ledge(110, 110, 300)) == [warning("Ledge", "1.1 m")]
  expect warnings(open_with_ledge(100, 110, 300)).is_empty()
  expect warnings(open_tab("/", browser: "another")).is_empty()
}

// Its steps often touch, overlap or share a height. Some faces are outside every scene, and some
// work is ticked, or is done from a tower.
fn stepped_church(seed: u64) -> Project {
  var rng = random.new(seed), things = List<(Kind, Rect)>()
  for (kind, side) in [(Kind.scene, 90), (Kind.scene, 40), (Kind.face, 30), (Kind.face, 30)] {
    (left, bottom) = (rng.between(0, 45) * 10, rng.between(15, 35) * 10)
    things.push((kind, rect(left, bottom, left + side, bottom + side)))
  }

  for _ in 0..rng.between(2, 5) {
    (left, height) = (rng.between(0, 8) * 50, [100, 101, 150, 150, 150, 220][rng.below(6)])
    things.push((:step, rect(left, 0, left + rng.between(1, 3) * 50, height)))
  }

  church = plain_church(things, [long_bay(rng.between(1, 54) * 10, [4])])
  Project { ..ticked(church, [1][..rng.below(2)]), avoids_drips: rng.below(2) == 0 }
}

// For each upright strip that's painted from the floor, he stands on the nearest centimetre of the
// stretch of floor that it's given to.
fn high_steps_under_him(project: Project) -> List<Item> {
  (schedule, steps) = (schedule_for(project), project.wall.all(:step))
  work = schedule.shares().map(share => (share.place, share.area))
    + schedule.faces.filter_map(each => (try each.place, each.face.area))
  var ids = Set<Int>()
  for (place, area) in work {
    if place.stage < schedule.setups.size { continue }
    for x in area.left..area.right {
      feet = x.clamp(place.stance.left, place.stance.right - 1)
      below = steps.filter(step => step.area.left <= feet < step.area.right)
      top = below.map(step => step.area.top).max() else continue
      for step in below {
        if step.area.top == top and top > 100 { ids.add(step.id) }
      }
    }
  }

  steps.filter(step => ids.has(step.id))
}

test "on any floor, each step over 1 m that he stands on to paint is named, and no other" {
  set_time_limit(120s)
  church = stepped_church(u64(each(0..40)))
  expect warnings(open_with(church))
    == high_steps_under_him(church).map(step => warning(step.name, metres(step.area.top)))
}
