// Everything that keeps the plan from being complete.
import icons { Icon }
import ./document
import ./rules/coverage { near_miss }
import ./rules/project { Project }
import ./rules/reach { pole_shadow }
import ./rules/schedule { Schedule }
import ./rules/tower { Span }
import ./rules/wall { Item }
import ./words { metres, square_metres, stage_list, titles_of }

data Shortfall { subject: Text, trouble: Text }

// A list that `folds` shows only its first few until it's asked for the rest.
pub view Shortfalls(folds: Bool = false) {
  var is_unfolded = false
  live all = shortfalls_of(document.schedule, document.project) + scenes_at_risk()
  live shown = if folds and not @is_unfolded and @all.size > 3 { 2 } else { @all.size }
  live is_nothing_left = document.schedule.scenes.is_empty() and document.schedule.faces.is_empty()

  if @is_nothing_left and document.project.wall.all(:scene).is_empty() {
    <p class="verdict">"There's nothing to paint yet. Draw a scene on the wall."</p>
  } else if document.schedule.is_complete() {
    <p class="verdict met">
      <Icon name={icons.circle_check}/>
      if @is_nothing_left {
        "Everything is painted."
      } else {
        "Every scene is reached, and every fine face has its platform."
      }
    </p>
  } else {
    <div class="verdict unmet">
      <ul aria-label="What the plan leaves out">
        for i, each in @all[..@shown] key i { <li><b>{each.subject}</b>" {each.trouble}"</li> }
      </ul>
      if @shown < @all.size {
        <button class="link" on.click={@is_unfolded = true}>
          "Show {@all.size - @shown} more"
        </button>
      }
    </div>
  }
}

fn shortfalls_of(schedule: Schedule, project: Project) -> List<Shortfall> {
  faces = schedule.unserved_faces().map(work => {
    Shortfall { subject: work.face.title(), trouble: why_unserved(work.face, schedule, project) }
  })

  faces + schedule.unreachable_scenes().map(work => {
    extent = if work.coverage.shares.is_empty() { "wholly" } else { "partly" }
    hiders = project.wall.hiders_of(work.scene.area)
    cause = if hiders.is_empty() { "" } else { ", including what's hidden by {titles_of(hiders)}" }
    trouble = "is {extent} unreachable: {square_metres(work.coverage.missed_area())}{cause}."
    Shortfall { subject: work.scene.title(), trouble }
  })
}

// With the switch off, wall at risk is only counted.
fn scenes_at_risk() -> List<Shortfall> {
  if not document.schedule.avoids_drips { return [] }
  document.project.wall.all(:scene).filter_map(scene => {
    area = document.area_at_risk(scene)
    if area == 0 { return none }
    risk = "has {square_metres(area)} at risk from drips."
    Shortfall {
      subject: scene.title(),
      trouble: if scene.is_painted { "is already painted, and {risk}" } else { risk },
    }
  })
}

fn why_unserved(face: Item, schedule: Schedule, project: Project) -> Text {
  (wall, painter) = (project.wall, project.painter)
  hiders = wall.hiders_of(face.area)
  if not hiders.is_empty() {
    extent = if wall.sight_of(face.area).in_view.is_empty() { "wholly" } else { "partly" }
    return "is fine work, and is {extent} hidden by {titles_of(hiders)}."
  }

  band = painter.stretches_above() - painter.stoops_below()
  widest = Span.long.length - 2 * pole_shadow
  if face.area.width() > widest {
    also = if face.area.height() > band {
      " It's also too tall for one platform, which allows {metres(band)}."
    } else {
      ""
    }

    return "is too wide for fine work from any bay, which allows {metres(widest)}.{also}"
  }

  if face.area.height() > band {
    return "is too tall for fine work from one platform, which allows {metres(band)}."
  }

  if near_miss(face.area, schedule.places, painter) is some(miss) {
    way = if miss.rise > 0 { "low" } else { "high" }
    from = stage_list(schedule, [miss.place.stage]).lower_ascii()
    return "is {miss.rise.abs()} cm too {way} for fine work from {from}."
  }

  "is fine work, and no one platform has it within comfortable reach."
}
