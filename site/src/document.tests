// Undo and Redo.
import test_tabs { open_tab }
import ./helpers { saved_in, totals }

with test_tabs

test "a plan that was replaced comes back after 1,200 more changes" {
  set_time_limit(300s)
  tab = open_tab("/")
  tab.click("Wall")
  tab.type("Name of the wall", "Mine")
  for label in ["Plan", "Start a new wall", "Replace it", "Parts"] { tab.click(label) }
  for _ in 0..600 {
    for label in ["One tall frame more", "One tall frame fewer"] { tab.click(label) }
  }

  newest = saved_in(tab)
  for _ in 0..1201 { tab.click("Undo") }
  expect saved_in(tab).title == "Mine" and totals(tab)[0] == "7"
  tab.click("Undo")
  expect saved_in(tab) == sample.sanctuary() and tab.is_disabled("Undo")

  for _ in 0..1202 { tab.click("Redo") }
  expect saved_in(tab) == newest and tab.is_disabled("Redo")
}
