// The buttons that ask the planner for help. It runs in a worker, since a large wall takes seconds.
import icons { Icon }
import worker
import widgets/menus
import widgets/toasts
import ./document
import ./focus
import ./rules/easing { least_easing, with_back_spared }
import ./rules/planner { with_gaps_filled, with_setups_proposed, without_setups }
import ./rules/project { Project }
import ./words { square_metres }

type Request = propose | fill_gaps | ease

fn answer(request: Request, project: Project) -> Project {
  match request {
    :propose => with_setups_proposed(project)
    :fill_gaps => with_gaps_filled(project)
    :ease => with_back_spared(project)
  }
}

action ask(request: Request) {
  skip if running

  asked = document.settled

  // If no worker can be started, the page does the work itself.
  from_worker = await worker.run(() => answer(request, asked))
  answered = from_worker else answer(request, asked)
  if document.settled != asked {
    toasts.show("The plan changed while that was being worked out. Ask again.", kind: :warning)
    return
  }

  match request {
    :propose if answered.towers.is_empty() => remove_setups(asked)
    :propose => replace_setups(asked, answered)
    :fill_gaps => add_setups(asked, answered, why_no_tower_helps)
    :ease => add_setups(asked, answered, why_nothing_eases)
  }
}

// The plan only changes once there's an answer, so there's nothing to put back.
fn stop_asking() {
  ask.stop()
  toasts.show("Stopped. The plan is as it was.")
}

fn remove_setups(asked: Project) {
  cleared = without_setups(asked)
  count = asked.towers.size - cleared.towers.size
  if count == 0 { return toasts.show(why_no_tower_helps()) }

  document.change_to(cleared)
  focus.show_whole_plan()
  news = "Removed {count.with_noun("setup", "setups")}."
  undo = "Undo brings {if count == 1 { "it" } else { "them" }} back."
  toasts.show("{why_no_tower_helps()} {news} {undo}")
}

fn replace_setups(asked: Project, answered: Project) {
  document.change_to(answered)
  focus.show_whole_plan()
  proposed = "Proposed {answered.towers.size.with_noun("setup", "setups")}"
  news: Text = if answered == asked {
    "This is already the plan that's proposed."
  } else if asked.towers.is_empty() {
    "{proposed}."
  } else {
    "{proposed} in place of yours. Undo brings yours back."
  }

  toasts.show(with_word_of_hidden_wall(news))
}

fn add_setups(asked: Project, answered: Project, why_none: fn() -> Text) {
  document.change_to(answered)
  added = answered.towers.filter(tower => asked.tower(tower.id) is none)
  first = added.first() else return toasts.show(why_none())
  focus.show_tower(first.id)
  toasts.show(with_word_of_hidden_wall("Added {added.size.with_noun("setup", "setups")}."))
}

const only_hidden = "Only hidden wall is left, which no tower can reach."

fn is_only_hidden_wall_left() -> Bool {
  document.schedule.lacks_only_hidden_wall(document.project.wall) and not is_risk_left()
}

fn is_risk_left() -> Bool {
  document.project.avoids_drips and not document.at_risk.is_empty()
}

fn with_word_of_hidden_wall(news: Text) -> Text {
  if is_only_hidden_wall_left() { "{news} {only_hidden}" } else { news }
}

fn why_nothing_eases() -> Text {
  least = square_metres(least_easing)
  with_word_of_hidden_wall(
    if document.project.avoids_drips {
      "No one setup was found that would ease as much as {least} more, and put no more at risk."
    } else {
      "No one setup would ease as much as {least} more."
    }
  )
}

fn why_no_tower_helps() -> Text {
  schedule = document.schedule
  if schedule.is_complete() { return "There's nothing left that needs a tower." }
  if is_only_hidden_wall_left() { return only_hidden }

  is_all_served = schedule.unreachable_scenes().is_empty() and schedule.unserved_faces().is_empty()
  if is_all_served or schedule.lacks_only_hidden_wall(document.project.wall) {
    return "No setup was found that would take the rest out of risk."
  }

  "No tower from these parts can reach what's left."
}

pub view Proposals() {
  <div class="proposals">
    <button class="primary" aria-busy={ask.running} on.click={ask(:propose)}>
      if ask.running { "Working it out…" } else { <Icon name={icons.sparkles}/>"Propose setups" }
    </button>
    <menus.Menu disabled={ask.running}>
      view label() { "Improve" <Icon name={icons.chevron_down}/> }
      <menus.MenuItem on.click={ask(:fill_gaps)}>"Keep my setups and fill the gaps"</menus.MenuItem>
      <menus.MenuItem on.click={ask(:ease)}>"Add a setup to spare my back"</menus.MenuItem>
    </menus.Menu>
    if ask.running {
      <button aria-label="Stop working it out" on.click={stop_asking()}>"Stop"</button>
    }
  </div>
}
