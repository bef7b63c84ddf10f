import json
import test_tabs { BrowserTab, css, wait }
import ../helpers { aim, caption, click_at, drag, enter, hold, open_wall, saved_in, small_church }
import ../rules/helpers as rules { rect }
import ../rules/rect as rects { Rect }

with test_tabs

fn areas(tab: BrowserTab) -> List<Rect> { saved_in(tab).wall.items.map(item => item.area) }

test "each tool draws its own kind of thing, whichever way it's dragged" {
  tab = open_wall()
  for tool in ["Scene", "Face", "Step", "Fixture", "Off limits"] {
    tab.click(tool)
    drag(tab, (802, 61), (698, 29))
  }

  expect areas(tab)[4..] == [
    rect(700, 30, 800, 60), rect(700, 30, 800, 60), rect(700, 0, 800, 60), rect(700, 0, 800, 60),
    rect(700, 0, 800, 10),
  ]
  expect saved_in(tab).wall.items[4..].map(item => item.kind) == Kind.all
  expect caption(tab) == "Off limits 2, 1.0 m"
}

test "a click places a face of the usual size, and the next only selects" {
  tab = open_wall()
  tab.click("Face")
  click_at(tab, 600, 397)
  expect areas(tab)[4..] == [rect(580, 370, 620, 420)]
  click_at(tab, 150, 320)
  expect areas(tab).size == 5 and caption(tab) == "Scene 1, 2.0 m by 2.0 m"
}

test "a scene is dragged with its face, and resized by a corner" {
  tab = open_wall()
  drag(tab, (150, 320), (200, 420))
  expect areas(tab)[..2] == [rect(170, 400, 370, 600), rect(250, 500, 290, 550)]
  drag(tab, (370, 400), (450, 250))
  expect areas(tab)[..2] == [rect(170, 250, 450, 600), rect(250, 500, 290, 550)]

  tab.click("Undo")
  tab.click("Undo")
  expect saved_in(tab) == small_church()
}

test "forbidden floor is picked up by its stripes, and stays on the floor" {
  tab = open_wall()
  drag(tab, (950, -12), (750, 300))
  expect areas(tab)[3] == rect(700, 0, 800, 10)
}

test "Escape drops a stroke that's half drawn" {
  tab = open_wall()
  tab.click("Scene")
  hold(tab, (700, 600), (900, 300))
  expect caption(tab) == "Scene 4, 2.0 m by 3.0 m"
  tab.press("escape")
  tab.pointer_up()
  expect saved_in(tab) == small_church() and tab.count(css(".selection")) == 0
}

test "Delete erases what's selected, even in the middle of a drag, but not from a field" {
  tab = open_wall()
  click_at(tab, 600, 400)
  tab.press_in("Name", "delete")
  expect areas(tab).size == 4

  hold(tab, (600, 400), (700, 400))
  tab.press("delete")
  tab.pointer_up()
  expect saved_in(tab).wall.items.map(item => item.name) == ["Scene 1", "Face 2", "Off limits 4"]
}

test "a drag that begins while a name is half typed keeps both" {
  tab = open_wall()
  tab.click("Scene 3")
  tab.type("Name", "Nativity")
  drag(tab, (600, 400), (700, 400))
  moved = saved_in(tab).wall.items[2]
  expect (moved.name, moved.area) == ("Nativity", rect(650, 350, 750, 450))
}

fn touch_at(tab: BrowserTab, x: Int, y: Int) {
  tab.finger_down(css("#board"), F64(x), F64(-y))
  wait(100ms)
  tab.finger_up()
  wait(100ms)
}

test "a name that's half typed is kept when a finger chooses another scene" {
  tab = open_wall()
  tab.click("Scene 3")
  tab.type("Name", "Nativity")
  touch_at(tab, 150, 320)
  expect saved_in(tab).wall.items[2].name == "Nativity" and tab.value("Name") == "Scene 1"
}

test "wherever a finger goes next, what was typed counts as it would after Enter" {
  set_time_limit(120s)
  (field, text) = each(("Name", "Nativity"), ("From the left", "5.75"), ("Wall width", "10.2"))
  tab = open_wall()
  tab.click("Scene 3")
  enter(tab, field, text)
  entered = saved_in(tab)

  // These are bare wall, another scene, the same scene and its corner.
  spots = [(800, 600), (150, 320), (600, 400), (650, 450)]
  controls = ["Scene 1", "Step", "Parts"]
  for way in 0..spots.size + controls.size {
    tab.store(:local, "project", json.encode(small_church()))
    tab.reload()
    tab.click("Wall")
    tab.click("Scene 3")
    tab.type(field, text)
    match spots.get(way) {
      some((x, y)) => touch_at(tab, x, y)
      none => tab.tap(controls[way - spots.size])
    }

    tab.click("Sheet")
    expect saved_in(tab) == entered
  }
}

test "a corner that's picked up a little to one side, and brought back, stays where it was" {
  tab = open_wall()
  click_at(tab, 150, 320)
  hold(tab, (312, 492), (400, 600))
  aim(tab, 312, 492)
  tab.pointer_up()
  expect saved_in(tab) == small_church()
}
