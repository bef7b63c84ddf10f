// The wall with the chosen setup in front of it, or with the whole plan's shading.
import ../document
import ../drawing/board { Board }
import ../drawing/mural { Mural }
import ../drawing/room { Furnishings, lettering }
import ../drawing/scaffold { Scaffold }
import ../drawing/shades { FaceMark, Key, Shading }
import ../focus
import ../rules/schedule { FaceWork }
import ../rules/shading { plan_shading, stage_shading }

pub view PlanBoard() {
  var is_shaded = true
  live wall = document.project.wall
  live layers = match focus.stage {
    some(stage) => stage_shading(document.schedule, stage, @wall, document.project.painter)
    none => plan_shading(document.schedule)
  }

  <div class="toolbar">
    <Key shades={@layers.map(layer => layer.shade)}/>
    <label class="end">
      <input type="checkbox" role="switch" checked={edit @is_shaded}/>"Shading"
    </label>
  </div>
  <Board wall={@wall} label="The wall and the scaffold" class="plan">
    <g class="painting" class.faded={@is_shaded}><Mural wall={@wall}/></g>
    <Furnishings wall={@wall}/>
    if @is_shaded { <Shading layers={@layers}/> }
    if focus.setup is some(setup) { <Scaffold setup={setup} wall={@wall}/> }
    for work in document.schedule.faces key work.face.id {
      if focus.stage is none or work.place is none or work.place?.stage == focus.stage {
        <FaceMark work={work} mark={badge(work)} unit={lettering(@wall)}/>
      }
    }
  </Board>
}

fn badge(work: FaceWork) -> Text {
  place = work.place else return ""
  if focus.stage is not none { return "✓" }
  if place.stage == document.schedule.floor_stage() { "F" } else { "{place.stage + 1}" }
}
