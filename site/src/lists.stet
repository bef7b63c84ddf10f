// The lists that both the Setups screen and the scaffolder's sheet show.
import icons { Icon }
import ./document
import ./rules/high_steps { high_steps_in }
import ./rules/kit { Part }
import ./rules/setup { Setup }
import ./words { metres, square_metres }

pub view PartsList(setup: Setup) {
  <ul class="figures parts" aria-label="Parts">
    for part in Part.all {
      needed = setup.needs(part)
      if needed == 0 { continue }
      <li>
        <span>{part.label}</span>" "
        <span><b>{needed}</b><small>" of {document.project.kit.available(part)}"</small></span>
      </li>
    }
  </ul>
}

// For the floor's stage.
pub view HighSteps() {
  for step in high_steps_in(document.schedule, document.project.wall) {
    <p class="warning high-step">
      "The painter stands on “{step.title()}”, {metres(step.area.top)} above the main floor. Check that there's a safe way up and a rail."
    </p>
  }
}

// What's painted at one stage.
pub view WorkList(stage: Int) {
  scenes = document.schedule.scenes.filter(work => work.coverage.area_from(stage) > 0)
  faces = document.schedule.faces_at(stage)

  if scenes.is_empty() and faces.is_empty() {
    <p class="muted">"Nothing is painted from here."</p>
    return
  }

  <ul class="figures work" aria-label="What is painted">
    for work in scenes key work.scene.id {
      <li>
        <span>{work.scene.title()}</span>" "
        <span>{square_metres(work.coverage.area_from(stage))}</span>
      </li>
    }
    for work in faces key work.face.id {
      place = work.place else continue
      <li>
        <span><Icon name={icons.eye}/>"Face: {work.face.title()}"</span>" "
        <span>"from {metres(place.stance.level)}"</span>
      </li>
    }
  </ul>
}
