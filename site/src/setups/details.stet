// What the panel says about the part of the plan that's being looked at.
import ../document
import ../focus
import ../lists { HighSteps, PartsList, WorkList }
import ../rules/reach { Grade }
import ./controls { OrderControls, TowerControls }
import ../words { change_before, place_name, square_metres, where_to_paint }

pub view StageDetails(stage: Int) {
  <section>
    <div>
      <h2>
        if focus.setup is none {
          "From the floor"
        } else {
          "Setup {stage + 1} of {document.schedule.setups.size}"
        }
      </h2>
      <p class="muted change">{change_before(document.schedule, stage)}</p>
    </div>
    if focus.setup is some(setup) {
      if document.project.avoids_drips { <OrderControls setup={setup} stage={stage}/> }
      <TowerControls setup={setup} key={setup.tower.id}/>
      <h3>"Parts"</h3>
      <PartsList setup={setup}/>
    } else {
      <HighSteps/>
    }
    <h3>"Painted from here"</h3>
    <WorkList stage={stage}/>
  </section>
}

pub view PlanDetails() {
  (schedule, scenes) = (document.schedule, document.project.wall.all(:scene))

  <section>
    <h2>"The whole plan"</h2>
    <dl class="pairs grades">
      for grade in Grade.all {
        <div><dt>{grade.label}</dt><dd>{square_metres(schedule.area_at(grade))}</dd></div>
      }
    </dl>
    if not scenes.is_empty() { <h3>"Scenes"</h3> }
    <dl class="pairs scenes">
      for scene in scenes {
        <div><dt>{scene.title()}</dt><dd>{where_to_paint(schedule, scene)}</dd></div>
      }
    </dl>
    if not schedule.faces.is_empty() { <h3>"Faces for fine work"</h3> }
    <dl class="pairs faces">
      for work in schedule.faces key work.face.id {
        <div><dt>{work.face.title()}</dt><dd>{place_name(schedule, work.place)}</dd></div>
      }
    </dl>
  </section>
}
