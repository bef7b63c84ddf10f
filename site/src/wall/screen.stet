// Where the painter draws his wall.
import ../document
import ../drawing/board { Board }
import ../drawing/mural { Mural }
import ../drawing/room { Furnishings, ground_depth }
import ../drawing/shapes { Block }
import ../rules/sketch { outline_of }
import ./editor
import ./panel { WallPanel }

pub view WallScreen() {
  wall = document.project.wall

  <div class="workspace" style.--board-room="10.75rem">
    <section class="drawing" aria-label="Drawing">
      <Board wall={wall} label="The wall">
        view caption() { "" }
        <Mural wall={wall}/>
        <Furnishings wall={wall}/>
        if editor.selected is some(item) {
          <Block class="selection" area={outline_of(item, ground_depth(wall))}/>
        }
      </Board>
    </section>
    <aside class="panel"><WallPanel/></aside>
  </div>
}
