// All that the painter has entered. Everything else is worked out from this.
import json { Json }
import ./kit { Kit }
import ./reach { Painter }
import ./tower { Tower }
import ./wall { Wall }

// drip_switch.stet says what the last two fields mean for the order of the towers.
pub data Project {
  title: Text,
  wall: Wall,
  kit: Kit,
  painter: Painter = Painter {},
  towers: List<Tower> = [],
  avoids_drips: Bool = false,
  remembers_order: Bool = false,
}

pub Project is Json { is_saved = true }

pub fn Project.tower(self, id: Int) -> Tower? { @towers.first_where(tower => tower.id == id) }

// A tower is known by its id, so two that shared one would be changed or removed together.
pub spec fn have_their_own_ids(towers: [Tower]) -> Bool {
  every later in 0..towers.size {
    every earlier in 0..later { towers[earlier].id != towers[later].id }
  }
}

// Returns the id that the tower was given.
pub fn Project.add_tower(edit self, tower: Tower) -> ignorable Int {
  claim identical(self, Project { ..old self, towers: @towers })
  claim @towers == old @towers + [Tower { ..tower, id: result }]
  claim every other in old @towers { other.id != result }

  var id = 1
  while @towers.any(other => other.id == id) { id += 1 }
  @towers.push(Tower { ..tower, id })
  id
}

pub fn Project.insert_tower(edit self, at: Int, tower: Tower) {
  @add_tower(tower)
  added = @towers.pop() else panic("it was just added")
  @towers.insert(at, added)
}

pub fn Project.replace_tower(edit self, tower: Tower) {
  claim identical(self, Project { ..old self, towers: @towers })
  claim if have_their_own_ids(old @towers) {
    @towers == (old @towers).map(other => if other.id == tower.id { tower } else { other })
  }

  at = @towers.find_where(other => other.id == tower.id) else return
  @towers[at] = tower
}

pub fn Project.remove_tower(edit self, id: Int) { @towers.retain(tower => tower.id != id) }

// Every other tower keeps its place, even one that's between the two.
pub fn Project.swap_towers(edit self, id: Int, other_id: Int) {
  claim identical(self, Project { ..old self, towers: @towers })
  claim is_permutation(@towers, old @towers)
  claim every at, tower in old @towers {
    tower.id == id or tower.id == other_id or @towers[at] == tower
  }

  one = @towers.find_where(tower => tower.id == id) else return
  other = @towers.find_where(tower => tower.id == other_id) else return
  @towers.swap(one, other)
}

// Reads a project that may have been edited by hand. The types check all but the towers' ids.
pub fn read_project(text: Str) -> Project? {
  claim if result is some(project) { have_their_own_ids(project.towers) }

  project = try json.try_decode<Project>(text)
  if Set.of(project.towers.map(tower => tower.id)).size < project.towers.size { return none }
  project
}
