// The wall with the chosen setup in front of it, or with the whole plan's shading.
import ../document
import ../drawing/board { Board }
import ../drawing/mural { Mural }
import ../drawing/painter { PainterFigure }
import ../drawing/room { Furnishings, lettering }
import ../drawing/scaffold { Scaffold }
import ../drawing/shades { FaceMark, Key, RiskMarks, Shading }
import ../drawing/shapes { Block }
import ../drawing/ticks { Ticks }
import ../focus
import ../rules/handling { Pose, is_on_tower, pose_for, resting_pose, spot_at }
import ../rules/rect { Rect }
import ../rules/schedule { FaceWork }
import ../rules/setup { Setup }
import ../rules/shading { plan_shading, stage_shading }
import ../words { change_before, explain, metres }
import ./playback { MuralSoFar, PlayButton }
import ./pointer

live wall = document.project.wall

// The painter follows the pointer with his brush, wherever he can.
live pointed_pose: Pose? = if focus.stage is some(stage)
    and pointer.hover is some(point)
    and pointer.wish is none {
  pose_for(document.schedule, stage, document.project, point)
} else {
  none
}

pub view PlanBoard() {
  var is_shaded = true
  live layers = match focus.stage {
    some(stage) => stage_shading(document.schedule, stage, @wall, document.project.painter)
    none => plan_shading(document.schedule)
  }

  <div class="toolbar">
    <Key
      shades={@layers.map(layer => layer.shade)}
      shows_risk={focus.stage is none}
      shows_tick={@wall.all(:scene).any(scene => scene.is_painted)}
    />
    <div class="row end">
      <label><input type="checkbox" role="switch" checked={edit @is_shaded}/>"Shading"</label>
      <PlayButton/>
    </div>
  </div>
  <Board
    wall={@wall}
    label="The wall and the scaffold"
    class="plan"
    class.grabs={
      focus.setup is some(setup) and pointer.hover is some(point) and is_on_tower(setup, point)
    }
    on.pointerdown={pointer.press(event)}
    on.pointermove={pointer.move(event)}
    on.pointerup={pointer.release(event)}
    on.pointercancel={pointer.cancel()}
    on.pointerleave={pointer.leave()}
  >
    view caption() {
      <span class.danger={pointer.fault is not none}>{hint()}</span>
    }
    if playback.is_playing and focus.stage is some(stage) {
      <MuralSoFar stage={stage}/>
      <Furnishings wall={@wall}/>
    } else {
      <g class="painting" class.faded={@is_shaded}><Mural wall={@wall}/></g>
      <Furnishings wall={@wall}/>
      if @is_shaded { <Shading layers={@layers}/> }
      if focus.stage is none { <RiskMarks pieces={document.at_risk}/> }
      <FaceMarks/>
    }
    <Ticks wall={@wall}/>
    if focus.stage is some(stage) { <AtWork stage={stage}/> }
    if focus.setup is some(setup) {
      <Scaffold setup={setup} wall={@wall} slides={pointer.wish is none}/>
      <Ghost setup={setup}/>
    }
  </Board>
}

fn hint() -> Text {
  if playback.is_playing and focus.stage is some(stage) {
    return change_before(document.schedule, stage)
  }

  if pointer.fault is some(fault) { return explain(fault) }
  if pointer.wish is some(tower) { return "Left leg at {metres(tower.left)}" }
  if @pointed_pose is some(pose) { return "{pose.grade.label}, {metres(pose.brush.y)} up" }
  if focus.setup is not none {
    return "Drag the tower or a platform. Click at a rung to hang a platform or take it off."
  }

  if focus.stage is not none { return "This is what he reaches with no tower." }
  if document.project.avoids_drips {
    "Each part is shaded by how easily it's reached from where it's painted."
  } else {
    "Each part is shaded by the easiest way that any setup reaches it."
  }
}

view AtWork(stage: Int) {
  live resting = resting_pose(document.schedule, stage, document.project)

  if pointer.wish is not none { return }

  pose = @pointed_pose else @resting else return

  <g class="arrives" key={stage}>
    <PainterFigure painter={document.project.painter} feet={pose.feet} brush={pose.brush}/>
  </g>
}

// It outlines a tower that's dragged to where it can't stand, or the rung that a click would use.
view Ghost(setup: Setup) {
  if pointer.wish is some(wish) {
    if pointer.fault is none { return }
    <Block
      class="refused"
      area={Rect { left: wish.left, bottom: 0, right: wish.right(), top: setup.frame_top() }}
    />
  } else if pointer.hover is some(point) and spot_at(setup, point) is some(spot) {
    level = setup.level_of(spot.rung)
    <Block
      class="ghost-platform"
      area={Rect {
        left: setup.tower.leg_x(spot.bay),
        bottom: level - 10,
        right: setup.tower.leg_x(spot.bay + 1),
        top: level,
      }}
    />
  }
}

view FaceMarks() {
  for work in document.schedule.faces key work.face.id {
    if focus.stage is none or work.place is none or work.place?.stage == focus.stage {
      <FaceMark work={work} mark={badge(work)} unit={lettering(@wall)}/>
    }
  }
}

fn badge(work: FaceWork) -> Text {
  place = work.place else return ""
  if focus.stage is not none { return "✓" }
  if place.stage == document.schedule.floor_stage() { "F" } else { "{place.stage + 1}" }
}
