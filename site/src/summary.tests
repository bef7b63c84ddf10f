// The switch that avoids drips, and the order that it gives the painter.
import json
import random
import test_tabs { BrowserTab, css, open_tab, wait }
import ./helpers {
  ask_planner, at_risk, choose_file, fill_the_gaps, is_complete, open_with, propose, saved_in,
  side_by_side, small_church, spare_his_back, totals, wait_for_planner,
}
import ./rules/helpers as rules { avoiding_drips, long_bay, plain_church, ticked }
import ./rules/project { Project }
import ./rules/sample
import ./rules/tower { Bay, Tower }

with test_tabs

// What the scaffolder is told of each setup, which has to be the same on the sheet and in the
// message.
fn setups_in(tab: BrowserTab) -> List<Text> {
  for label in ["Sheet", "Copy as a message"] { tab.click(label) }
  on_sheet = tab.texts(css(".stage :is(dt, dd)")).chunks(2).map(pair => pair.join(": "))
  in_message = (tab.copied() else "").split_text("\n\n")
    .list()
    .filter(paragraph => paragraph.starts_with("Setup "))
    .map(paragraph => paragraph.lines())
    .map(lines => lines[1..lines.size - 1].join("\n"))
  expect in_message.join("\n") == on_sheet.join("\n")
  expect tab.count(css(".stage h3")) == in_message.size + 1
  tab.click("Setups")
  in_message
}

// Just each one's left leg and platform, for setups of one long bay.
fn in_brief(setups: [Text]) -> List<Text> {
  setups.map(setup => {
    legs = setup.strip_prefix("Legs at: ") else panic("the legs come first")
    platform = setup.cut_text("Bay 1: Long, platform").1 else panic("it has a long bay")
    "{legs.cut(' ').0}{platform.cut_text(" (").0}"
  })
}

fn two_columns() -> Project {
  plain_church(side_by_side, [
    long_bay(450, [4]),
    long_bay(100, [4]),
    long_bay(450, [8]),
    long_bay(100, [8]),
  ])
}

const top_down: List<Text> = ["1.0 at 4.0 m", "4.5 at 4.0 m", "4.5 at 2.0 m", "1.0 at 2.0 m"]
const by_columns: List<Text> = ["1.0 at 4.0 m", "1.0 at 2.0 m", "4.5 at 4.0 m", "4.5 at 2.0 m"]

test "he can work down one position before moving, and that order is kept" {
  tab = open_with(two_columns())
  expect totals(tab)[1] == "2"
    and in_brief(setups_in(tab)) == top_down
    and not tab.is_visible("Earlier")

  tab.click("Avoid drips")
  expect in_brief(setups_in(tab)) == top_down and tab.is_disabled("Earlier")
  tab.click("Setup 4")
  expect tab.is_disabled("Later")
  for _ in 0..2 { tab.click("Earlier") }
  expect tab.is_visible("Setup 2 of 4") and in_brief(setups_in(tab)) == by_columns
  expect totals(tab)[1] == "1" and at_risk(tab) == "0.00 m²"

  tab.reload()
  expect tab.is_checked("Avoid drips") and in_brief(setups_in(tab)) == by_columns

  tab.click("Plan")
  tab.click("Save as a file")
  other = open_tab("/", browser: "another")
  choose_file(other, tab.downloads()[0].text())
  expect other.is_checked("Avoid drips") and in_brief(setups_in(other)) == by_columns
  expect totals(other)[1] == "1" and at_risk(other) == "0.00 m²"

  tab.click("Later")
  expect in_brief(setups_in(tab))[..2] == [by_columns[1], by_columns[0]]
    and at_risk(tab) == "4.00 m²"
  tab.click("Avoid drips")
  expect totals(tab)[1] == "2"
    and at_risk(tab) == "0.00 m²"
    and in_brief(setups_in(tab)) == top_down
}

fn sample_proposed_without_drips() -> BrowserTab {
  tab = open_with(ticked(sample.sanctuary(), [1]))
  tab.click("Avoid drips")
  ask_planner(tab, propose)
  expect totals(tab)[..2] == ["8", "4"] and is_complete(tab)
  tab
}

test "his order comes back with the switch, after a reload, and from a file" {
  set_time_limit(120s)
  tab = sample_proposed_without_drips()
  his_order = setups_in(tab)
  tab.click("Avoid drips")
  expect totals(tab)[1] == "5" and at_risk(tab) == "7.39 m²"

  for label in ["Plan", "Save as a file"] { tab.click(label) }
  other = open_tab("/", browser: "another")
  choose_file(other, tab.downloads()[0].text())
  tab.reload()
  for each_tab in [tab, other] {
    each_tab.click("Avoid drips")
    expect setups_in(each_tab) == his_order
    expect totals(each_tab)[1] == "4" and at_risk(each_tab) == "0.00 m²"
  }
}

test "the order starts as the one shown once a setup has been removed, and the first time" {
  set_time_limit(120s)
  tab = sample_proposed_without_drips()
  tab.click("Avoid drips")
  for number in 1..=8 {
    for label in ["Setup {number}", "Remove this setup"] { tab.click(label) }
    shown = setups_in(tab)
    tab.click("Avoid drips")
    expect shown.size == 7 and setups_in(tab) == shown
    for _ in 0..2 { tab.click("Undo") }
  }

  fresh = open_tab("/", browser: "another")
  first_shown = setups_in(fresh)
  fresh.click("Avoid drips")
  expect setups_in(fresh) == first_shown
}

fn open_by_columns() -> BrowserTab {
  towers = [long_bay(100, [8]), long_bay(100, [4]), long_bay(450, [8]), long_bay(450, [4])]
  tab = open_with(avoiding_drips(plain_church(side_by_side, towers)))
  expect in_brief(setups_in(tab)) == by_columns and totals(tab)[1] == "1"
  tab
}

test "his order comes back after a setup was moved, if that was undone" {
  tab = open_by_columns()
  tab.click("Avoid drips")
  expect totals(tab)[1] == "2"
  for label in ["Setup 1", "Move right"] { tab.click(label) }
  expect tab.value("Left leg at") == "1.10"

  for label in ["Undo", "Avoid drips"] { tab.click(label) }
  expect in_brief(setups_in(tab)) == by_columns and totals(tab)[1] == "1"
}

test "his order comes back after a new wall was started, if that was undone" {
  tab = open_by_columns()
  for label in ["Avoid drips", "Plan", "Start a new wall", "Replace it"] { tab.click(label) }
  expect saved_in(tab).towers.is_empty() and not saved_in(tab).remembers_order

  for label in ["Undo", "Setups", "Avoid drips"] { tab.click(label) }
  expect in_brief(setups_in(tab)) == by_columns and totals(tab)[1] == "1"
}

// Each starts and ends on the Setups screen.
const deeds: List<List<Text>> = [
  ["Parts", "One tall frame fewer", "Setups"],
  ["Parts", "One tall frame more", "Setups"],
  ["Wall", "Add", "Add step", "Setups"],
  ["Wall", "Scene 1", "Already painted", "Setups"],
  fill_the_gaps,
  spare_his_back,
  propose,
  ["New setup"],
  ["New setup", "Remove this setup"],
  ["Setup 2", "Remove this setup"],
  ["Setup 1", "Move right", "Move left"],
  ["Setup 1", "Long 2.5 m"],
  ["Setup 1", "Remove platform 1 of bay 1"],
  ["Discard them"],
]

test "whatever he does with the switch off, his order comes back just if no setup was changed" {
  set_time_limit(120s)
  first = each(0..deeds.size)
  var rng = random.new(u64(first)), project = Project { ..two_columns(), avoids_drips: true }

  // This one needs more frames than he has, so it's set aside.
  project.add_tower(Tower { left: 100, bays: List.filled(3, Bay { span: :short, rungs: [8] }) })
  rng.shuffle(edit project.towers)
  tab = open_with(project)
  for _ in 0..2 { tab.click("Avoid drips") }
  expect saved_in(tab) == project

  tab.click("Avoid drips")
  var is_changed = false
  for deed in [first, rng.below(4)] {
    for label in deeds[deed] {
      tab.click(label)
      wait_for_planner(tab)
      is_changed = is_changed or saved_in(tab).towers != project.towers
    }
  }

  tab.click("Parts")
  tab.type("Height in centimetres", "{rng.between(140, 200)}")
  tab.click("Setups")
  tab.reload()
  shown = setups_in(tab)
  tab.click("Avoid drips")
  expect if is_changed { setups_in(tab) == shown } else { saved_in(tab).towers == project.towers }
}

test "the switch is one step to undo" {
  tab = open_with(two_columns())
  tab.click("Avoid drips")
  tab.click("Undo")
  expect not tab.is_checked("Avoid drips") and saved_in(tab) == two_columns()
  tab.click("Redo")
  expect tab.is_checked("Avoid drips")
}

test "it's on for a new wall, and off for the sample and for an older plan" {
  tab = open_tab("/")
  expect not tab.is_checked("Avoid drips")
  tab.click("Plan")
  tab.click("Start a new wall")
  tab.click("Setups")
  expect tab.is_checked("Avoid drips")

  older = json.encode(small_church()).replace(`,"avoids_drips":false`, "")
  expect not older.contains("drips")
  tab.store(:local, "project", older)
  tab.reload()
  expect not tab.is_checked("Avoid drips") and totals(tab) == ["2", "1", "90%", "38%"]
}

test "a new setup goes last, and one that's changed or set aside keeps its place" {
  towers = [long_bay(100, [2]), long_bay(100, [8]), long_bay(450, [4])]
  tab = open_with(Project { ..plain_church([], towers), avoids_drips: true })
  tab.type("Height of platform 1 of bay 1", "0.5 m")
  tab.click("New setup")
  expect in_brief(setups_in(tab))
    == ["1.0 at 0.5 m", "1.0 at 4.0 m", "4.5 at 2.0 m", "2.7 at 2.0 m"]

  // With three tall frames, the platform at 4 m is set aside, and Earlier goes past it.
  tab.click("Parts")
  for _ in 0..3 { tab.click("One tall frame fewer") }
  tab.click("Setups")
  tab.click("Setup 2")
  tab.click("Earlier")
  expect in_brief(setups_in(tab)) == ["4.5 at 2.0 m", "1.0 at 0.5 m", "2.7 at 2.0 m"]

  tab.click("Parts")
  tab.click("One tall frame more")
  expect in_brief(setups_in(tab))
    == ["4.5 at 2.0 m", "1.0 at 4.0 m", "1.0 at 0.5 m", "2.7 at 2.0 m"]
}

test "the playback follows his order" {
  tab = open_with(Project { ..two_columns(), avoids_drips: true })
  tab.click("Watch it painted")
  for move in [
    "Put the tower up 4.5 m from the left corner.",
    "Move the tower 3.5 m to the left.",
    "Move the tower 3.5 m to the right.",
  ] {
    expect tab.texts(css(".board .caption")) == [move]
    wait(1.9s)
  }
}
