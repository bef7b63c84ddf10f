// Plays the plan through, with the mural taking on its colors stage by stage.
import icons { Icon }
import ../document
import ../drawing/mural { Mural }
import ../drawing/shapes { Region }
import ../focus
import ../rules/rect { Rect }
import ../screens

const stage_time = 1.8s

var played_stage = 0

pub live is_playing = play.running

action play() {
  restart if running

  for stage in 0..=document.schedule.floor_stage() {
    @played_stage = stage
    focus.show_stage(stage)
    await sleep(stage_time)
  }

  focus.show_whole_plan()
}

// Whoever changes the plan or looks elsewhere has stopped watching.
task stop_at_change {
  restart on document.project, screens.current

  play.stop()
}

task stop_at_choice {
  run while focus.stage != @played_stage

  play.stop()
}

pub view PlayButton() {
  <button class="small" on.click={if @is_playing { play.stop() } else { play() }}>
    if @is_playing {
      <Icon name={icons.square}/>"Stop"
    } else {
      <Icon name={icons.play}/>"Watch it painted"
    }
  </button>
}

// What's already painted is there from the start.
fn colored_at(is_wanted: fn(Int) -> Bool) -> List<Rect> {
  wanted = document.schedule.brushwork().filter(share => is_wanted(share.place.stage))
  document.schedule.painted.finished + wanted.map(share => share.area)
}

pub view MuralSoFar(stage: Int) {
  wall = document.project.wall

  <clipPath id="painted-before"><Region pieces={colored_at(other => other < stage)}/></clipPath>
  <clipPath id="painted-now"><Region pieces={colored_at(other => other <= stage)}/></clipPath>
  <g class="underdrawing"><Mural wall={wall}/></g>
  <g clip-path="url(#painted-before)"><Mural wall={wall}/></g>
  <g clip-path="url(#painted-now)" class="wet" key={stage}><Mural wall={wall}/></g>
}
