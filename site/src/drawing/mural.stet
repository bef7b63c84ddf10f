// The painting. The painter only marks out scenes and faces, and figures are drawn to suit them.
import ../rules/rect { Rect }
import ../rules/wall { Item, Wall }
import ./figures { AtFace, Halo, Head, Pigment, Rider, Robe, Wings, pigment }
import ./shapes { Block }

pub view Mural(wall: Wall) {
  faces = wall.all(:face)

  <g stroke="#2a1c14" stroke-width="1.3" stroke-linejoin="round" stroke-linecap="round">
    // A small scene goes over a large one.
    for scene in wall.all(:scene).sorted_by(scene => -scene.area.area()) {
      <Scene scene={scene} faces={faces.filter(face => wall.scene_of(face)?.id == scene.id)}/>
    }
    for face in faces {
      <AtFace face={face.area}>
        <Head gaze={if face.area.middle_x() < wall.width / 2 { 1 } else { -1 }}/>
      </AtFace>
    }
  </g>
}

// An inner svg keeps the figures inside the scene.
view Scene(scene: Item, faces: List<Item>) {
  area = scene.area

  <svg
    x={area.left}
    y={-area.top}
    width={area.width()}
    height={area.height()}
    viewBox="{area.left} {-area.top} {area.width()} {area.height()}"
  >
    match scene.motif {
      :harag => <Harag scene={scene}/>
      :crosses => <Crosses scene={scene}/>
      :angels => <Block area={area} fill="#17376e"/>
      else => <Bands scene={scene}/>
    }
    for face in faces { <Figure face={face} scene={scene}/> }
    <Block area={area} fill="none" stroke="#7d1c13" stroke-width="7"/>
  </svg>
}

view Figure(face: Item, scene: Item) {
  dress = face.id.floor_mod(6)
  room_below = (face.area.middle_y() - scene.area.bottom) * 50 / face.area.height()

  <AtFace face={face.area}>
    match scene.motif {
      :angels => <Wings outer={pigment(dress % 2 * 3)} inner={:white}/>
      :rider => <Rider/>
      :saints => <Robe
        hem={room_below.clamp(80, 300)}
        cloak={pigment((dress + 1) % 2)}
        tunic={pigment(3 + dress % 3)}
      />
      else => {}
    }
    <Halo/>
  </AtFace>
}

// The ground behind the figures is in three bands of color.
view Bands(scene: Item) {
  area = scene.area

  <g stroke="none">
    <Block area={area} fill="#d9692a"/>
    <Block area={Rect { ..area, top: area.bottom + area.height() * 3 / 4 }} fill="#eeb93f"/>
    <Block area={Rect { ..area, top: area.bottom + area.height() / 3 }} fill="#4c8f4f"/>
  </g>
}

// Ornament is drawn in tiles of 40 by 40, which are scaled to go evenly into the scene.
view Tiles(area: Rect, tile: view(Int)) {
  side = min(area.width(), area.height()).clamp(40, 100)
  (columns, rows) = (max(1, (area.width() + side / 2) / side), max(1, area.height() / side))
  (across, down) = (F64(area.width()) / F64(columns * 40), F64(area.height()) / F64(rows * 40))

  <g transform="translate({area.left} {-area.top}) scale({across} {down})">
    for i in 0..columns * rows {
      <g transform="translate({i % columns * 40} {i / columns * 40})">
        tile(i % columns + i / columns)
      </g>
    }
  </g>
}

view Harag(scene: Item) {
  <Block area={scene.area} fill="#2a1c14"/>
  <Tiles area={scene.area}>
    view tile(_) {
      <g fill="none" stroke-width="5.5">
        <path d="M0 10C10 10 10 30 20 30" stroke={Pigment.gold.color}/>
        <path d="M0 30C10 30 10 10 20 10S30 30 40 30" stroke="#3f9a5a"/>
        <path d="M20 30C30 30 30 10 40 10" stroke={Pigment.gold.color}/>
        <path d="M0 20h0M20 20h0M40 20h0" stroke="#e0452f" stroke-width="7"/>
      </g>
    }
  </Tiles>
}

view Crosses(scene: Item) {
  <Tiles area={scene.area}>
    view tile(number) {
      <rect width="40" height="40" fill={pigment(number % 2).color} stroke="none"/>
      for turn in [0, 90, 180, 270] {
        <path
          transform="translate(20 20) rotate({turn})"
          d="M0 0L-2-6L-6-11L0-16L6-11L2-6Z"
          fill={Pigment.gold.color}
          stroke-width="0.5"
        />
      }
      <circle cx="20" cy="20" r="3" fill={Pigment.white.color} stroke-width="0.5"/>
    }
  </Tiles>
}
