import test_tabs { css, open_blank_tab, role, wait }
import ./helpers { open_with, saved_in, small_church, toast, totals }

with test_tabs

test "a new wall keeps the kit, and every screen has something to say about it" {
  tab = open_with(small_church())
  tab.click("Plan")
  tab.click("Start a new wall")
  expect tab.is_visible("Nothing yet. Choose Scene above the wall, and drag one out.")
  expect saved_in(tab).kit == small_church().kit
  for screen in ["Parts", "Setups", "Sheet"] {
    tab.click(screen)
    expect totals(tab) == ["0", "0", "0%", "0%"]
    expect tab.is_visible("There's nothing to paint yet. Draw a scene on the wall.")
  }

  tab.click("Undo")
  expect saved_in(tab) == small_church()
}

test "a plan that's saved as a file opens again" {
  tab = open_with(small_church())
  tab.click("Plan")
  tab.click("Save as a file")
  [saved] = tab.downloads()[..] else panic("there's one file")
  tab.click("Plan")
  tab.click("Open the sample church")
  expect totals(tab)[0] == "7"

  tab.add_file("plan.json", "application/json", saved.text().bytes)
  tab.type(css("input[type=file]"), "plan.json")
  wait(1s)
  expect saved_in(tab) == small_church()
}

test "a damaged file changes nothing" {
  (from, to) = each(
    ("\{", "["),
    (`"id":2,"left"`, `"id":1,"left"`),
    (`"width":1000`, `"width":300`),
    ("[6]", "[99]"),
  )
  tab = open_with(small_church())
  tab.add_file("plan.json", "application/json", json.encode(small_church()).replace(from, to).bytes)
  tab.type(css("input[type=file]"), "plan.json")
  wait(1s)
  expect toast(tab) == "That file isn't a scaffold plan, or it's damaged."
  expect saved_in(tab) == small_church()
}

test "a file can't bring in a setup that breaks the rules" {
  tab = open_with(small_church())
  edited = json.encode(small_church()).replace(`"left":500`, `"left":700`)
  tab.add_file("plan.json", "application/json", edited.bytes)
  tab.type(css("input[type=file]"), "plan.json")
  wait(1s)
  expect totals(tab)[0] == "1" and tab.is_visible("1 setup set aside")
}

test "the page says so if what it saved can't be read" {
  tab = open_blank_tab()
  tab.store(:local, "project", "\{")
  tab.visit("/")
  expect tab.has_text(role(:alert), "couldn't be read") and totals(tab)[0] == "7"
}
