// Undo and Redo, and keeping the plan in the browser.
import random
import test_tabs { open_tab, role }
import ./helpers { open_with, saved_in, small_church, totals }

with test_tabs

test "a plan that was replaced comes back after 1,200 more changes" {
  set_time_limit(300s)
  tab = open_tab("/")
  tab.click("Wall")
  tab.type("Name of the wall", "Mine")
  for label in ["Plan", "Start a new wall", "Replace it", "Parts"] { tab.click(label) }
  for _ in 0..600 {
    for label in ["One tall frame more", "One tall frame fewer"] { tab.click(label) }
  }

  newest = saved_in(tab)
  for _ in 0..1201 { tab.click("Undo") }
  expect saved_in(tab).title == "Mine" and totals(tab)[0] == "7"
  tab.click("Undo")
  expect saved_in(tab) == sample.sanctuary() and tab.is_disabled("Undo")

  for _ in 0..1202 { tab.click("Redo") }
  expect saved_in(tab) == newest and tab.is_disabled("Redo")
}

// Each of these is one change at most, and can be done from any screen.
const deeds: List<List<Text>> = [
  ["Parts", "One tall frame more"],
  ["Parts", "One tall frame fewer"],
  ["Setups", "Avoid drips"],
  ["Setups", "New setup"],
  ["Wall", "Add", "Add scene"],
  ["Wall", "Add", "Add step"],
  ["Plan", "Start a new wall"],
  ["Plan", "Open the sample church"],
]

test "after a long run of all kinds of changes, Undo visits every plan that he had, and Redo does too" {
  set_time_limit(300s)
  var rng = random.new(1)
  tab = open_with(small_church())
  var plans: List<Project> = [small_church()]
  while plans.size <= 250 {
    for label in deeds[rng.below(deeds.size)] { tab.click(label) }
    if tab.is_visible("Replace it") { tab.click("Replace it") }
    if saved_in(tab) != plans.last() { plans.push(saved_in(tab)) }

    // Another tab that only looks changes nothing.
    if rng.below(100) == 0 { open_tab("/").close() }
  }

  for plan in reverse plans[..plans.size - 1] {
    tab.click("Undo")
    expect saved_in(tab) == plan
  }

  expect tab.is_disabled("Undo")
  for plan in plans[1..] {
    tab.click("Redo")
    expect saved_in(tab) == plan
  }

  expect tab.is_disabled("Redo")
}

test "changes are undone, redone and kept" {
  tab = open_with(small_church())
  tab.click("Parts")
  tab.click("One tall frame more")
  tab.click("One tall frame more")
  tab.click("Undo")
  tab.press("ctrl+z")
  expect tab.value("Tall frames") == "6" and tab.is_disabled("Undo")

  tab.click("Redo")
  tab.reload()
  tab.click("Parts")
  expect tab.value("Tall frames") == "7"
}

test "a change in another tab shows here, and can't be undone from here" {
  tab = open_with(small_church())
  tab.click("Parts")
  tab.click("One tall frame more")
  other = open_tab("/")
  other.click("Parts")
  other.click("One short frame more")
  expect (tab.value("Tall frames"), tab.value("Short frames")) == ("7", "3")
  expect tab.is_disabled("Undo")
}

test "work goes on when the browser's storage is full" {
  tab = open_with(small_church())
  tab.set_storage_full(true)
  tab.click("Parts")
  tab.click("One tall frame more")
  expect tab.value("Tall frames") == "7" and saved_in(tab) == small_church()
  expect tab.has_text(role(:alert), "save")
}
