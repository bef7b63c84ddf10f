import test_tabs { css, wait }
import ../helpers {
  aim, caption, click_at, drag, hold, open_with, saved_in, small_church, toast, totals,
}

with test_tabs

test "the totals follow a tower that's dragged, and the drag is one step to undo" {
  tab = open_with(small_church())
  hold(tab, (200, 150), (300, 150))
  aim(tab, 500, 150)
  expect totals(tab)[2] == "20%" and saved_in(tab) == small_church()

  tab.pointer_up()
  expect saved_in(tab).towers[1].left == 400
  tab.click("Undo")
  expect saved_in(tab) == small_church() and tab.is_disabled("Undo")
}

test "a tower that's dropped on forbidden floor goes back" {
  tab = open_with(small_church())
  hold(tab, (200, 150), (400, 150))
  aim(tab, 800, 150)
  expect caption(tab) == "The floor at “Off limits 4” is off limits."
  expect tab.count(css("#board .refused")) == 1

  tab.pointer_up()
  expect toast(tab) == "The floor at “Off limits 4” is off limits."
  expect saved_in(tab) == small_church() and tab.value("Left leg at") == "1.00"
}

test "Escape or an Undo ends a drag, and letting go then does nothing" {
  tab = open_with(small_church())
  hold(tab, (200, 150), (400, 150))
  tab.press("escape")
  tab.pointer_up()
  expect saved_in(tab) == small_church() and tab.value("Left leg at") == "1.00"

  tab.click("Move right")
  hold(tab, (200, 150), (400, 150))
  tab.press("ctrl+z")
  tab.pointer_up()
  expect saved_in(tab) == small_church() and tab.value("Left leg at") == "1.00"
}

test "a touch that's interrupted moves nothing" {
  tab = open_with(small_church())
  tab.finger_down(css("#board"), 200.0, -150.0)
  tab.finger_move(css("#board"), 400.0, -150.0)
  expect tab.value("Left leg at") != "1.00"
  tab.cancel_touch()
  expect saved_in(tab) == small_church() and tab.value("Left leg at") == "1.00"
}

test "platforms are hung, taken off and dragged on the drawing" {
  tab = open_with(small_church())
  click_at(tab, 200, 110)
  expect saved_in(tab).towers[1].bays[0].rungs == [2, 6]

  drag(tab, (200, 295), (210, 440))
  expect saved_in(tab).towers[1].bays[0].rungs == [2, 9] and saved_in(tab).towers[1].left == 100

  click_at(tab, 200, 95)
  expect saved_in(tab).towers[1].bays[0].rungs == [9]
  wait(1s)
  click_at(tab, 200, 650)
  expect toast(tab) == "The frames would rise above the top of the wall."
}

test "two quick clicks hang a platform and take it off, without zooming" {
  tab = open_with(small_church())
  aim(tab, 200, 100)
  tab.double_click(css("#board"))
  expect saved_in(tab) == small_church() and tab.is_disabled("Zoom out")
}

test "a drag is measured rightly when the drawing is zoomed" {
  tab = open_with(small_church())
  tab.click("Setup 2")
  tab.click("Zoom in")
  wait(1s)
  drag(tab, (600, 300), (500, 300))
  expect saved_in(tab).towers[0].left == 400
}

test "the caption says how the painter would reach the point that's pointed at" {
  tab = open_with(small_church())
  for (y, grade) in [
    (330, "Stooping"), (420, "Comfortable"), (485, "Stretching"), (550, "Drag the tower"),
  ] {
    aim(tab, 200, y)
    expect caption(tab).starts_with(grade)
  }
}
