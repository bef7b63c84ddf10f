import ./helpers { any_project, partly_painted, rect, wall_with }
import ./schedule { schedule_for }
import ./wall as walls { Height, Item, Width }

test "a project reads back as it was saved" (seed: u64) {
  project = any_project(seed)
  expect read_project(json.encode(project)) == project

  painted = partly_painted(project, seed)
  expect read_project(json.encode(painted)) == painted
}

test "nothing is ticked in a plan that was saved before there was a tick" (seed: u64) {
  project = any_project(seed)
  older = json.encode(project).replace(`,"is_painted":false`, "")
  expect not older.contains("painted") and read_project(older) == project
}

test "a plan that was saved before its order could be remembered remembers none" (seed: u64) {
  project = any_project(seed)
  older = json.encode(project).replace(`,"remembers_order":false`, "")
  expect not older.contains("remembers") and read_project(older) == project
}

// The proofs are about calls that return, and a file may hold anything that the types allow. A
// generated Item would seldom fit, so each is given an area on the wall.
test "any project that can be read gets a schedule" (
  title: Text,
  size: (Width, Height),
  items: List<(Item, [u16; 4])>,
  kit: Kit,
  painter: Painter,
  towers: List<Tower>,
) {
  var wall = Wall(size.0, size.1)
  for (item, marks) in items {
    left = Int(marks[0]) % (wall.width - 9)
    bottom = if item.kind.is_on_floor { 0 } else { Int(marks[1]) % (wall.height - 9) }
    right = wall.width - Int(marks[2]) % (wall.width - left - 9)
    top = wall.height - Int(marks[3]) % (wall.height - bottom - 9)
    expect wall.put(Item { ..item, area: rect(left, bottom, right, top) })
  }

  written = Project { title, wall, kit, painter, towers }
  project = read_project(json.encode(written)) else return
  schedule = schedule_for(project)
  expect schedule.setups.size + schedule.set_aside.size == written.towers.size
}

test "in an earlier plan, each face gets the smallest scene that its middle is in" {
  things = [
    ("face", rect(130, 130, 160, 160)),
    ("scene", rect(0, 0, 400, 400)),
    ("scene", rect(100, 100, 200, 200)),
    ("face", rect(180, 130, 220, 160)),
    ("face", rect(390, 130, 430, 160)),
  ]
  var items = List<Text>()
  for i, (kind, area) in things {
    items.push(
      `{"id":ID,"kind":"KIND","name":"","area":AREA}`
        .replace("ID", "{i + 1}")
        .replace("KIND", kind)
        .replace("AREA", json.encode(area))
    )
  }

  earlier = `{"title":"Old","wall":{"width":500,"height":400,"items":[ITEMS]},"kit":{}}`
  text = earlier.replace("ITEMS", items.join(","))
  wall = read_project(text)?.wall else panic("it's read")
  expect wall.all(:face).map(face => wall.scene_of(face)?.id else 0) == [3, 2, 0]
  expect wall.scenes_left() == wall.all(:scene) and wall.faces_left() == wall.all(:face)

  // It's still held to the wall's rules.
  expect read_project(text.replace("430", "501")) is none
  expect read_project(text.replace(`"id":2`, `"id":1`)) is none
}

test "a face that has no scene isn't given one by being saved in a scene that stands over it" {
  var project = Project {
    ..any_project(0),
    wall: wall_with(500, 400, [(:scene, rect(0, 0, 100, 100)), (:face, rect(200, 10, 230, 40))]),
  }

  expect project.wall.shift(project.wall.items[0], 150, 0)
  wall = read_project(json.encode(project))?.wall else panic("it's read")
  expect wall.scene_of(wall.items[1]) is none
}

test "a plan is read with any measurement or count that's in range, and with no other" {
  (field, least, most) =
    each(("WIDTH", 200, 2000), ("HEIGHT", 200, 1200), ("COUNT", 0, 99), ("STATURE", 140, 200))
  wall_version = each("", `"stet_version":2,"scene_ids":[],`)
  form = `{"title":"","wall":{VERSION"width":WIDTH,"height":HEIGHT,"items":[]},"kit":{"counts":[["jack",COUNT]]},"painter":{"height":STATURE}}`
  is_read = [least - 1, least, most, most + 1].map(value => {
    text = form.replace("VERSION", wall_version).replace(field, "{value}")
    read_project(
      text
        .replace("WIDTH", "800")
        .replace("HEIGHT", "600")
        .replace("COUNT", "4")
        .replace("STATURE", "170")
    ) is not none
  })

  expect is_read == [false, true, true, false]
}
