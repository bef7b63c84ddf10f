// How the plan stands, at the top of a screen's panel.
import ./document
import ./proposals { Proposals }
import ./rules/drip_switch { with_drips_allowed, with_drips_avoided }
import ./shortfalls { Shortfalls }
import ./totals { Totals }
import ./words { explain, metres }

pub view Summary() {
  <section aria-label="How the plan stands">
    <Totals/>
    <DripSwitch/>
    <Proposals/>
    <Shortfalls folds/>
    if not document.schedule.set_aside.is_empty() { <SetAsideList/> }
  </section>
}

view DripSwitch() {
  <label>
    <input
      type="checkbox"
      role="switch"
      checked={document.project.avoids_drips}
      on.change={avoid_drips(checked)}
    />
    "Avoid drips"
  </label>
}

fn avoid_drips(is_on: Bool) {
  project = document.settled
  document.change_to(if is_on { with_drips_avoided(project) } else { with_drips_allowed(project) })
}

pub view SetAsideList() {
  set_aside = document.schedule.set_aside

  <details class="set-aside" open>
    <summary>"{set_aside.size.with_noun("setup", "setups")} set aside"</summary>
    <ul>
      for aside in set_aside key aside.tower.id {
        <li><b>"At {metres(aside.tower.left)}:"</b>" {explain(aside.fault)}"</li>
      }
    </ul>
    <p>
      "Each comes back if it fits again. "
      <button class="link" on.click={discard_set_aside()}>"Discard them"</button>
    </p>
  </details>
}

fn discard_set_aside() {
  ids = document.schedule.set_aside.map(aside => aside.tower.id)
  document.change(project => project.towers.retain(tower => not ids.has(tower.id)))
}
