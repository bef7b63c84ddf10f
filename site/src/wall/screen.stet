// Where the painter draws his wall.
import icons { Icon }
import ../document
import ../drawing/board { Board }
import ../drawing/mural { Mural }
import ../drawing/room { Furnishings, ground_depth, lettering }
import ../drawing/shapes { Block }
import ../drawing/ticks { Ticks }
import ../rules/sketch { handles, outline_of }
import ../rules/wall { Item, Kind, Wall }
import ../words { metres }
import ./editor
import ./panel { WallPanel }
import ./pen

pub view WallScreen() {
  wall = document.project.wall

  <div class="workspace" style.--board-room="10.75rem">
    <section class="drawing" aria-label="Drawing">
      <Tools/>
      <Board
        wall={wall}
        label="The wall"
        class.draws={pen.tool is not none}
        class.holds={editor.selected is not none}
        on.pointerdown={pen.press(event)}
        on.pointermove={pen.move(event)}
        on.pointerup={pen.release(event)}
        on.pointercancel={pen.cancel()}
      >
        view caption() { {hint()} }
        <Grid wall={wall}/>
        <Mural wall={wall}/>
        <Furnishings wall={wall}/>
        <Ticks wall={wall}/>
        for face in wall.items {
          if face.is_fine_face() { <Block class="fine" area={face.area} rx="4"/> }
        }
        if editor.selected is some(item) { <Selection item={item} wall={wall}/> }
      </Board>
    </section>
    <aside class="panel"><WallPanel/></aside>
  </div>
}

view Tools() {
  <div class="toolbar">
    <div class="segmented tools" role="group" aria-label="Tools">
      <button aria-pressed={pen.tool is none} on.click={pen.choose(none)}>
        <Icon name={icons.mouse_pointer_2}/>"Select"
      </button>
      for kind in Kind.all {
        <button aria-pressed={pen.tool == kind} on.click={pen.choose(kind)}>
          <ToolIcon kind={kind}/>{kind.label}
        </button>
      }
    </div>
  </div>
}

view ToolIcon(kind: Kind) {
  match kind {
    :scene => <Icon name={icons.frame}/>
    :face => <Icon name={icons.eye}/>
    :step => <Icon name={icons.footprints}/>
    :fixture => <Icon name={icons.drum}/>
    :off_limits => <Icon name={icons.ban}/>
  }
}

fn hint() -> Text {
  if editor.selected is some(item) {
    height = if item.kind == :off_limits { "" } else { " by {metres(item.area.height())}" }
    return "{item.title()}, {metres(item.area.width())}{height}"
  }

  if pen.tool is none {
    "Choose a tool to draw with, or drag what's there. Faces for fine work are outlined."
  } else {
    "Drag one out, or click to place one of the usual size."
  }
}

view Grid(wall: Wall) {
  <g class="grid">
    for x in 100..wall.width by 100 { <path d="M{x} 0V{-wall.height}"/> }
    for y in 100..wall.height by 100 { <path d="M0 {-y}H{wall.width}"/> }
  </g>
}

view Selection(item: Item, wall: Wall) {
  <Block class="selection" area={outline_of(item, ground_depth(wall))}/>
  for i, handle in handles(item) key i {
    <circle class="handle" cx={handle.at.x} cy={-handle.at.y} r={F64(lettering(wall)) * 0.4}/>
  }
}
