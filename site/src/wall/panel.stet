// The wall's measurements, and those of whatever is selected on it.
import icons { Icon }
import widgets/menus
import ../document
import ../length_field { LengthField }
import ../rules/wall { Item, Kind, Motif }
import ../summary { SetAsideList }
import ./editor

pub view WallPanel() {
  wall = document.project.wall

  <section>
    <label>
      "Name of the wall" <input value={document.project.title} on.change={rename(value)}/>
    </label>
    <div class="fields">
      <LengthField
        label="Wall width"
        cm={wall.width}
        on.change={editor.resize_wall(value, wall.height)}
      />
      <LengthField
        label="Wall height"
        cm={wall.height}
        on.change={editor.resize_wall(wall.width, value)}
      />
    </div>
  </section>
  if editor.selected is some(item) { <ItemFields item={item} key={item.id}/> }
  if not document.schedule.set_aside.is_empty() { <SetAsideList/> }
  <Contents/>
}

fn rename(title: Text) { document.change(project => project.title = copy title) }

view ItemFields(item: Item) {
  area = item.area
  motifs = Motif.all.filter(motif => motif.kind == item.kind)

  <section aria-label="The selected item">
    <div class="heading">
      <h2>{item.kind.label}</h2>
      <button class="ghost small" on.click={editor.erase_selected()}>
        <Icon name={icons.trash}/>"Erase"
      </button>
    </div>
    <div class="fields">
      <label>
        "Name" <input value={item.name} on.change={editor.put(Item { ..item, name: value })}/>
      </label>
      if not motifs.is_empty() {
        <label>
          "Drawn as"
          <select value={item.motif} on.change={editor.put(Item { ..item, motif: value })}>
            for motif in motifs { <option value={motif.name}>{motif.label}</option> }
          </select>
        </label>
      }
    </div>
    <div class="fields">
      <LengthField label="From the left" cm={area.left} on.change={editor.set_left(item, value)}/>
      if not item.kind.is_on_floor {
        <LengthField
          label="From the floor"
          cm={area.bottom}
          on.change={editor.set_bottom(item, value)}
        />
      }
      <LengthField label="Width" cm={area.width()} on.change={editor.set_width(item, value)}/>
      if item.kind != :off_limits {
        <LengthField label="Height" cm={area.height()} on.change={editor.set_height(item, value)}/>
      }
    </div>
    if item.kind == :scene {
      <label>
        <input
          type="checkbox"
          checked={item.is_painted}
          on.change={editor.put(Item { ..item, is_painted: checked })}
        />
        "Already painted"
      </label>
    }
    if item.kind == :face {
      <label>
        <input
          type="checkbox"
          checked={item.is_fine}
          on.change={editor.put(Item { ..item, is_fine: checked })}
        />
        "Needs fine work"
      </label>
      <p class="its-scene">{its_scene(item)}</p>
    }
    <p class="muted meaning">{meaning(item.kind)}</p>
  </section>
}

fn its_scene(face: Item) -> Text {
  scene = document.project.wall.scene_of(face) else return "It has no scene."
  if document.project.wall.is_painted_with_its_scene(face) {
    return "Its scene is “{scene.title()}”, which is already painted, so it needs no platform."
  }

  if face.is_in(scene.area) { return "Its scene is “{scene.title()}”." }
  "Its scene is “{scene.title()}”, which won't move or erase it while it's outside."
}

table meaning(kind: Kind) -> Str {
  :scene      => "All of a scene has to be reached, unless it's already painted. Its own faces that are in it are moved or erased with it."
  :face       => "Fine work has to be within comfortable reach from one platform."
  :step       => "A step hides the wall behind it. A leg may stand on it, and jacks bring the others level."
  :fixture    => "A fixture hides the wall behind it, so don't draw something that can be carried away. No leg stands on it, but a bay may straddle it."
  :off_limits => "No tower stands on this floor or bridges it, and the painter keeps off it too."
}

view Contents() {
  items = document.project.wall.items

  <section>
    <div class="heading">
      <h3>"On this wall"</h3>
      <menus.Menu class="ghost small">
        view label() { <Icon name={icons.plus}/>"Add" }
        for kind in Kind.all {
          <menus.MenuItem on.click={editor.add(kind)}>
            "Add {kind.label.lower_ascii()}"
          </menus.MenuItem>
        }
      </menus.Menu>
    </div>
    if items.is_empty() {
      <p class="muted">"Nothing yet. Choose Scene above the wall, and drag one out."</p>
    }
    <Chips label="Scenes" items={items.filter(item => item.kind == :scene)}/>
    <Chips label="Faces for fine work" items={items.filter(item => item.is_fine_face())}/>
    <Chips
      label="Other faces"
      items={items.filter(item => item.kind == :face and not item.is_fine)}
    />
    <Chips label="On the floor" items={items.filter(item => item.kind.is_on_floor)}/>
  </section>
}

view Chips(label: Str, items: List<Item>) {
  if items.is_empty() { return }
  <div class="chips" role="group" aria-label={label}>
    <small>{label}</small>
    for item in items {
      <button
        class="small"
        aria-pressed={editor.selected?.id == item.id}
        on.click={editor.select(item.id)}
      >
        {item.title()}
      </button>
    }
  </div>
}
