// A plain drawing of one stage, with what it paints in color.
import ../rules/rect { Rect }
import ../rules/schedule { Schedule }
import ../rules/wall { Wall }
import ./room { BareWall, Furnishings, view_box }
import ./scaffold { Scaffold }
import ./shapes { Block, Region }
import ./ticks { Ticks }

pub view Thumbnail(wall: Wall, schedule: Schedule, stage: Int?) {
  work = schedule.shares().filter(share => stage is none or stage == share.place.stage)

  <svg viewBox={view_box(Rect { ..wall.bounds(), bottom: -wall.height / 25 })} aria-hidden="true">
    <BareWall wall={wall}/>
    for scene in wall.all(:scene) { <Block area={scene.area} class="scene"/> }
    <Region pieces={work.map(share => share.area)} class="painted"/>
    <Furnishings wall={wall}/>
    <Ticks wall={wall} scale={2}/>
    if stage is some(number) and schedule.setups.get(number) is some(setup) {
      <Scaffold setup={setup} wall={wall}/>
    }
  </svg>
}
