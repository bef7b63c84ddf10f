import test_tabs { css, open_blank_tab, role, wait }
import ./helpers { choose_file, open_with, saved_in, small_church, toast, totals }

with test_tabs

test "a new wall keeps the kit, and every screen has something to say about it" {
  tab = open_with(small_church())
  tab.click("Plan")
  tab.click("Start a new wall")
  tab.click("Replace it")
  expect tab.is_visible("Nothing yet. Choose Scene above the wall, and drag one out.")
  expect saved_in(tab).kit == small_church().kit
  for screen in ["Parts", "Setups", "Sheet"] {
    tab.click(screen)
    expect totals(tab) == ["0", "0", "–", "–"]
    expect tab.is_visible("There's nothing to paint yet. Draw a scene on the wall.")
  }

  tab.click("Undo")
  expect saved_in(tab) == small_church()
}

test "a plan that's saved as a file opens again" {
  tab = open_with(small_church())
  tab.click("Plan")
  tab.click("Save as a file")
  [saved] = tab.downloads()[..] else panic("there's one file")
  tab.click("Plan")
  tab.click("Open the sample church")
  tab.click("Replace it")
  expect totals(tab)[0] == "7"

  // There's no question this time, since the sample has nothing of his in it.
  choose_file(tab, saved.text())
  expect saved_in(tab) == small_church()
}

test "a damaged file changes nothing" {
  (from, to) = each(
    ("\{", "["),
    (`"id":2,"left"`, `"id":1,"left"`),
    (`"width":1000`, `"width":300`),
    ("[6]", "[99]"),
    (`"left":100`, `"left":95`),
  )
  tab = open_with(small_church())
  choose_file(tab, json.encode(small_church()).replace(from, to))
  expect toast(tab) == "That file isn't a scaffold plan, or it's damaged."
  expect saved_in(tab) == small_church()
}

test "a file can't bring in a setup that breaks the rules" {
  tab = open_with(small_church())
  edited = json.encode(small_church()).replace(`"left":500`, `"left":700`)
  choose_file(tab, edited)
  tab.click("Replace it")
  expect totals(tab)[0] == "1" and tab.is_visible("1 setup set aside")
}

// This is as the page saved it while a tower could be at any centimetre.
const earlier_plan = `{"title":"Old","wall":{"width":800,"height":600,"items":[]},"kit":{"counts":[["tall_frame",4],["jack",4],["long_brace",2],["long_platform",1],["long_rail",1]]},"painter":{"height":170},"towers":[{"id":1,"left":95,"bays":[{"span":"long","rungs":[6]}]},{"id":2,"left":400,"bays":[{"span":"long","rungs":[2]}]}]}`

test "an earlier plan's tower that's between two positions opens at the nearer one" {
  is_from_file = each(true, false)
  tab = open_blank_tab()
  if not is_from_file { tab.store(:local, "project", earlier_plan) }
  tab.visit("/")
  if is_from_file { choose_file(tab, earlier_plan) }

  tab.click("Sheet")
  expect tab.texts(css(".stage dd:first-of-type")) == ["1.0 m, 3.5 m", "4.0 m, 6.5 m"]
}

test "a wall isn't lost by choosing to start a new one, and then reloading" {
  tab = open_with(small_church())
  tab.click("Plan")
  tab.click("Start a new wall")
  tab.reload()
  expect saved_in(tab) == small_church()
}

test "the question before a plan is replaced gives each thing that ends Undo" {
  tab = open_with(small_church())
  for label in ["Plan", "Start a new wall"] { tab.click(label) }
  expect tab.has_text(
    css("dialog"),
    "Undo only lasts until the page is closed or reloaded, or another tab changes the plan.",
  )
}

test "opening the plan that's already open doesn't send him to Undo his last change" {
  tab = open_with(small_church())
  tab.click("Move right")
  choose_file(tab, json.encode(saved_in(tab)))
  expect toast(tab) == "Opened the plan."
}

// The menu's items are read from the page, so that one that's added later is tried too.
test "nothing in the Plan menu, and no file, saves over his plan unless he agrees" {
  answer = each("", "Keep it", "Replace it")
  tab = open_with(small_church())
  tab.click("Plan")
  for way in tab.texts(role(:menuitem)) + ["A file"] {
    tab.store(:local, "project", json.encode(small_church()))
    tab.reload()
    if way == "A file" {
      choose_file(tab, earlier_plan)
    } else {
      tab.click("Plan")
      tab.click(role(:menuitem, way))
      wait(1s)
    }

    is_answered = answer != "" and tab.is_visible(answer)
    if is_answered { tab.click(answer) }
    tab.reload()
    expect (saved_in(tab) != small_church()) == (is_answered and answer == "Replace it")
  }
}
