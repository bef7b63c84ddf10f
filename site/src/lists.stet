// The lists that both the Setups screen and the scaffolder's sheet show.
import icons { Icon }
import ./document
import ./rules/kit { Part }
import ./rules/reach { Painter }
import ./rules/setup { Setup }
import ./rules/wall { Item }
import ./words { metres, square_metres }

pub view PartsList(setup: Setup) {
  <ul class="figures parts" aria-label="Parts">
    for part in Part.all {
      needed = setup.needs(part)
      if needed == 0 { continue }
      <li>
        <span>{part.label}</span>" "
        <span><b>{needed}</b><small>" of {document.project.kit.available(part)}"</small></span>
      </li>
    }
  </ul>
}

// What's painted at one stage.
pub view WorkList(stage: Int) {
  scenes = document.schedule.scenes.filter(work => work.coverage.area_from(stage) > 0)
  faces = document.schedule.faces_at(stage)
  if scenes.is_empty() and faces.is_empty() {
    <p class="muted">"Nothing is painted from here."</p>
    return
  }

  <ul class="figures work" aria-label="What is painted">
    for work in scenes key work.scene.id {
      <li><span>{work.scene.title()}</span>" "<span>{square_metres(work.coverage.area_from(stage))}</span></li>
    }
    for work in faces key work.face.id {
      place = work.place else continue
      <li>
        <span><Icon name={icons.eye}/>"Face: {work.face.title()}"</span>" "
        <span>"standing at {metres(place.stance.level)}"</span>
      </li>
    }
  </ul>
}

// Everything that keeps the plan from being complete.
pub view Shortfalls() {
  schedule = document.schedule
  if schedule.scenes.is_empty() and schedule.faces.is_empty() {
    <p class="verdict">"There's nothing to paint yet. Draw a scene on the wall."</p>
  } else if schedule.is_complete() {
    <p class="verdict met"><Icon name={icons.circle_check}/>"Every scene is reached, and every fine face has its platform."</p>
  } else {
    <ul class="verdict unmet" aria-label="What the plan leaves out">
      for work in schedule.unserved_faces() key work.face.id {
        <li><b>{work.face.title()}</b>" {why_unserved(work.face, document.project.painter)}"</li>
      }
      for work in schedule.unreachable_scenes() key work.scene.id {
        extent = if work.coverage.shares.is_empty() { "wholly" } else { "partly" }
        <li><b>{work.scene.title()}</b>" is {extent} unreachable: {square_metres(work.coverage.missed_area())}."</li>
      }
    </ul>
  }
}

fn why_unserved(face: Item, painter: Painter) -> Text {
  band = painter.stretches_above() - painter.stoops_below()
  if face.area.height() > band {
    return "is too tall for fine work from one platform, which allows {metres(band)}."
  }

  "is fine work, and no one platform has it within comfortable reach."
}
