import test_tabs { css, open_tab, wait }
import ./helpers {
  ask_planner, at_risk, fill_the_gaps, is_complete, open_new_wall, open_with, propose, saved_in,
  shortfalls, side_by_side, small_church, spare_his_back, tick, toast, totals,
}
import ./rules/helpers as rules {
  any_project, avoiding_drips, crossed_setups, crowded_project, long_bay, plain_church, rect,
  tall_scene, ticked,
}
import ./rules/sample
import ./rules/schedule { schedule_for }
import ./rules/setup { try_erect }
import ./rules/wall { Kind }

with test_tabs

test "a proposal takes the place of the plan, and can be undone" {
  tab = open_with(small_church())
  ask_planner(tab, propose)
  expect toast(tab) == "Proposed 2 setups in place of yours. Undo brings yours back."
  expect tab.is_visible("The whole plan")
  expect tab.is_visible("Every scene is reached, and every fine face has its platform.")

  ask_planner(tab, propose)
  expect tab.is_visible("This is already the plan that's proposed.")
  tab.click("Undo")
  expect saved_in(tab) == small_church()
}

test "filling the gaps keeps the painter's own setups" {
  tab = open_with(small_church())
  for message in ["Added 1 setup.", "There's nothing left that needs a tower."] {
    ask_planner(tab, fill_the_gaps)
    expect tab.is_visible(message)
  }

  expect totals(tab)[2] == "100%" and saved_in(tab).towers[..2] == small_church().towers
}

test "one more setup spares his back" {
  tab = open_with(small_church())
  ask_planner(tab, spare_his_back)

  // A platform at 2 m makes 2 × 0.68 m² more comfortable, and one at 4 m another 2 × 0.2.
  expect totals(tab) == ["3", "2", "90%", "74%"]
}

test "with too few parts, it says so, and keeps the setups that are set aside" {
  var church = small_church()
  church.kit.counts[:jack] = 3
  tab = open_with(church)
  ask_planner(tab, propose)
  expect tab.is_visible("No tower from these parts can reach what's left.")
  expect saved_in(tab) == church
}

test "the sample's setups are kept while there are no frames, and come back with them" {
  tab = open_tab("/")
  tab.click("Parts")
  for field in ["Tall frames", "Short frames"] { tab.type(field, "0") }
  ask_planner(tab, propose)
  expect toast(tab) == "No tower from these parts can reach what's left."
  expect tab.is_visible("7 setups set aside")

  for (field, count) in [("Tall frames", "6"), ("Short frames", "2")] { tab.type(field, count) }
  tab.press("enter")
  expect totals(tab)[0] == "7"
}

test "a change made while the planner works isn't lost" {
  tab = open_with(small_church())
  tab.click("Parts")
  tab.click("Propose setups")
  tab.click("One tall frame more")
  wait(1s)
  expect tab.is_visible("The plan changed while that was being worked out. Ask again.")
  expect tab.value("Tall frames") == "7" and saved_in(tab).towers == small_church().towers
}

test "only Propose takes a setup away, and it says that Undo brings it back" {
  set_time_limit(120s)
  tab = open_with(any_project(u64(each(0..24))))
  for presses in [spare_his_back, fill_the_gaps, propose] {
    before = saved_in(tab).towers
    ask_planner(tab, presses)
    after = saved_in(tab).towers
    if before.all(tower => after.has(tower)) { continue }
    expect presses == propose and toast(tab).contains("Undo")
    expect not after.is_empty() or toast(tab).contains("Removed")
    tab.click("Undo")
    expect saved_in(tab).towers == before
  }
}

type Progress = top_painted | all_painted | no_scene

// The top is any scene that the floor doesn't reach all of, and no face is left for a tower.
fn at_a_late_stage(project: Project, progress: Progress) -> Project {
  from_the_floor = schedule_for(Project { ..project, towers: [] })
  var late = project
  for work in from_the_floor.unserved_faces() { late.wall.remove(work.face.id) }
  scenes = project.wall.all(:scene).map(scene => scene.id)
  match progress {
    :top_painted =>
      late = ticked(late, from_the_floor.unreachable_scenes().map(work => work.scene.id))
    :all_painted => late = ticked(late, scenes)
    :no_scene => for id in scenes { late.wall.remove(id) }
  }

  late
}

test "when no tower is needed, Propose leaves just what's set aside, unless there's no scene" {
  set_time_limit(120s)
  (progress, seed) = (Progress.all[each(0..3)], u64(each(0..8)))
  project = Project {
    ..at_a_late_stage(crowded_project(seed), progress),
    avoids_drips: seed % 2 == 0,
  }

  tab = open_with(project)
  for presses in [fill_the_gaps, spare_his_back] {
    ask_planner(tab, presses)
    expect project.towers.all(tower => saved_in(tab).towers.has(tower))
  }

  before = saved_in(tab)
  kept = before.towers.filter(
    tower => progress == :no_scene or try_erect(tower, before.wall, before.kit) is none
  )
  ask_planner(tab, propose)
  expect saved_in(tab) == Project { ..before, towers: kept }

  removed = before.towers.size - kept.size
  expect toast(tab).contains("Removed {removed} setup") == (removed > 0)
  expect toast(tab).contains("Undo brings") == (removed > 0)
  if removed > 0 { tab.click("Undo") }
  expect saved_in(tab) == before
}

test "setups that are no help with what's out of reach are removed too" {
  var church = plain_church([(Kind.scene, rect(120, 450, 320, 580))], [long_bay(100, [2])])
  church.kit.counts[:tall_frame] = 2
  church.kit.counts[:short_frame] = 0
  tab = open_with(church)
  ask_planner(tab, propose)
  expect toast(tab)
    == "No tower from these parts can reach what's left. Removed 1 setup. Undo brings it back."
  expect totals(tab)[0] == "0" and tab.is_visible("The whole plan")
}

test "with the switch on, the sample is proposed with nothing at risk" {
  tab = open_tab("/")
  tab.click("Avoid drips")
  ask_planner(tab, propose)
  expect at_risk(tab) == "0.00 m²"
  expect shortfalls(tab) == ["Harag border is partly unreachable: 0.16 m²."]
  expect tab.count(css(".faces dd")) == 4 and not tab.texts(css(".faces dd")).has("No platform")
}

test "filling the gaps takes wall out of risk, and keeps his setups in their order" {
  project = avoiding_drips(plain_church([tall_scene], crossed_setups))
  tab = open_with(project)
  ask_planner(tab, fill_the_gaps)
  expect toast(tab) == "Added 1 setup." and at_risk(tab) == "0.00 m²" and is_complete(tab)
  expect saved_in(tab).towers.filter(tower => project.towers.has(tower)) == project.towers
}

test "a setup that's put between his own is the one that's then shown" {
  tab = open_with(
    avoiding_drips(plain_church([tall_scene], [long_bay(100, [8]), long_bay(100, [2])]))
  )
  ask_planner(tab, fill_the_gaps)
  expect tab.is_visible("Setup 2 of 3") and is_complete(tab)
}

test "with the switch on, sparing his back is refused if it would only cause drips" {
  tab = open_with(
    avoiding_drips(plain_church([(Kind.scene, rect(120, 285, 320, 578))], [long_bay(100, [4, 8])]))
  )
  ask_planner(tab, spare_his_back)
  expect toast(tab)
    == "No one setup was found that would ease as much as 0.50 m² more, and put no more at risk."
  expect totals(tab)[0] == "1" and is_complete(tab)
}

test "each of the planner's buttons can be stopped, which leaves the plan as it was" {
  presses = each(spare_his_back, fill_the_gaps, propose)
  tab = open_with(small_church())
  expect not tab.is_visible("Stop working it out")
  for label in presses { tab.click(label) }
  tab.click("Stop working it out")
  wait(1s)
  expect toast(tab) == "Stopped. The plan is as it was."
    and not tab.is_visible("Stop working it out")
  expect saved_in(tab) == small_church() and tab.is_disabled("Undo")

  ask_planner(tab, presses)
  expect saved_in(tab) != small_church()
}

const cupboard = (Kind.fixture, rect(200, 0, 280, 130))

test "if only hidden wall is left, the planner says so, and doesn't blame the parts" {
  avoids_drips = each(false, true)
  presses = each(fill_the_gaps, propose)
  things = [(Kind.scene, rect(100, 0, 400, 200)), (Kind.face, rect(220, 100, 260, 150)), cupboard]
  tab = open_with(Project { ..plain_church(things), avoids_drips })
  ask_planner(tab, presses)
  expect toast(tab) == "Only hidden wall is left, which no tower can reach."
}

test "it says so too once its own setups have done the rest, but not while other wall is missed" {
  var church = plain_church([tall_scene, cupboard])
  tab = open_with(church)
  ask_planner(tab, propose)
  expect toast(tab) == "Proposed 1 setup. Only hidden wall is left, which no tower can reach."

  church.kit.counts[:jack] = 3
  other = open_with(church)
  ask_planner(other, propose)
  expect toast(other) == "No tower from these parts can reach what's left."
}

test "if only wall at risk is left, the planner doesn't call it out of reach" {
  // The frames are too few for the top of the scene, which is painted last, from the step.
  things = [(Kind.scene, rect(370, 220, 400, 450)), (Kind.step, rect(400, 0, 500, 250))]
  var church = avoiding_drips(plain_church(things, [long_bay(130, [2]), long_bay(110, [2])]))
  church.kit.counts[:tall_frame] = 2
  church.kit.counts[:short_frame] = 0
  tab = open_with(church)
  for _ in 0..2 { ask_planner(tab, fill_the_gaps) }

  expect toast(tab) == "No setup was found that would take the rest out of risk."
}

test "with the top of the sample ticked, fewer setups are proposed" {
  set_time_limit(120s)
  tab = open_tab("/")
  for scene in ["Harag border", "Host of angels"] { tick(tab, scene) }
  expect totals(tab) == ["7", "6", "100%", "52%"]
  ask_planner(tab, propose)
  expect totals(tab)[..3] == ["5", "4", "100%"]
  expect tab.count(css(".faces dd")) == 4 and not tab.texts(css(".faces dd")).has("No platform")
}

test "only the scene that isn't ticked is counted, listed and planned for" {
  tab = open_new_wall(side_by_side, [4, 8])
  right_is_listed: List<Text> = ["Scene 2 is partly unreachable: 7.36 m²."]
  expect totals(tab)[2] == "51%" and shortfalls(tab) == right_is_listed

  tick(tab, "Scene 2")
  expect totals(tab) == ["1", "0", "100%", "48%"] and is_complete(tab)
  ask_planner(tab, fill_the_gaps)
  expect toast(tab) == "There's nothing left that needs a tower."

  tab.click("Undo")
  tick(tab, "Scene 1")
  tab.click("Setup 1")
  expect tab.is_visible("Nothing is painted from here.")
  expect totals(tab)[2] == "3%" and shortfalls(tab) == right_is_listed

  ask_planner(tab, propose)
  [tower] = saved_in(tab).towers[..] else panic("one is proposed")
  expect tower.left < 470 and 670 < tower.right() and is_complete(tab)
}

test "with every scene ticked, it says so, and his setup stays until he proposes afresh" {
  tab = open_new_wall(side_by_side, [4, 8])
  for scene in ["Scene 1", "Scene 2"] { tick(tab, scene) }
  expect totals(tab) == ["1", "0", "–", "–"] and tab.is_visible("Everything is painted.")

  before = saved_in(tab)
  ask_planner(tab, spare_his_back)
  expect saved_in(tab) == before
  ask_planner(tab, propose)
  expect toast(tab)
    == "There's nothing left that needs a tower. Removed 1 setup. Undo brings it back."
  expect saved_in(tab).towers.is_empty()
}

test "once the floor serves what's left of the sample, Propose removes the setups" {
  set_time_limit(120s)
  tab = open_with(ticked(sample.sanctuary(), [1, 2, 3, 4, 5]))
  ask_planner(tab, fill_the_gaps)
  expect totals(tab)[0] == "7"

  ask_planner(tab, propose)
  expect totals(tab) == ["0", "0", "100%", "71%"]
  expect toast(tab)
    == "There's nothing left that needs a tower. Removed 7 setups. Undo brings them back."
  tab.click("Sheet")
  expect tab.texts(css(".work li")) == ["The monks 3.72 m²", "Crosses 2.48 m²"]
  expect tab.is_visible("No parts are needed.")

  tab.click("Undo")
  expect totals(tab)[0] == "7" and totals(tab)[3] == "73%"
  for scene in ["The monks", "Crosses"] { tick(tab, scene) }
  ask_planner(tab, propose)
  expect saved_in(tab).towers.is_empty()
}

test "a setup that's set aside stays when those that are no help are removed" {
  towers = [long_bay(100, [2]), long_bay(400, [8])]
  var church = avoiding_drips(plain_church([(Kind.scene, rect(120, 450, 320, 580))], towers))
  church.kit.counts[:tall_frame] = 2
  church.kit.counts[:short_frame] = 0
  tab = open_with(church)
  ask_planner(tab, propose)
  expect toast(tab)
    == "No tower from these parts can reach what's left. Removed 1 setup. Undo brings it back."
  expect totals(tab)[0] == "0" and saved_in(tab).towers == church.towers[1..]
  expect tab.texts(css(".set-aside li b")) == ["At 4.0 m:"]
}

test "a low scene gets no setup to spare his back, and nothing is borrowed for it" {
  tab = open_with(plain_church([(Kind.scene, rect(100, 90, 300, 170))]))
  ask_planner(tab, spare_his_back)
  expect toast(tab) == "No one setup would ease as much as 0.50 m² more."
  tab.click("Floor")
  expect tab.is_visible("No tower is needed for this.")

  for label in ["Sheet", "Copy as a message"] { tab.click(label) }
  expect (tab.copied() else "").lines().has("To borrow: nothing")
}
