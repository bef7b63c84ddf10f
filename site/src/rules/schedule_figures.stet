// What's read off a schedule: its stages, its totals, what it leaves out, and whether it's
// complete.
part of schedule

pub fn Schedule.floor_stage(self) -> Int { @setups.size }

pub fn Schedule.stage_of(self, tower_id: Int) -> Int? {
  @setups.find_where(setup => setup.tower.id == tower_id)
}

pub fn Schedule.move_count(self) -> Int {
  claim result == range_list(1, @setups.size)
    .count(stage => not have_the_same_legs(@setups[stage].tower, @setups[stage - 1].tower))

  moves_in(@setups)
}

// The most that any one setup uses, which is how many have to be borrowed.
pub fn Schedule.most_needed(self, part: Part) -> Int {
  claim every setup in @setups { count_in(setup, part) <= result }
  claim if @setups.is_empty() {
    result == 0
  } else {
    any setup in @setups { count_in(setup, part) == result }
  }

  @setups.map(setup => setup.needs(part)).max() else 0
}

// It's none for a scene that's already painted.
pub fn Schedule.coverage_of(self, scene: Item) -> read Coverage? {
  @scenes.first_where(work => work.scene.id == scene.id)?.coverage
}

pub fn Schedule.shares(self) -> List<Share> { @scenes.flat_map(work => work.coverage.shares) }
pub fn Schedule.missed(self) -> List<Rect> { @scenes.flat_map(work => work.coverage.missed) }

// All the painting that's done on the wall of a scene, even a ticked one.
pub fn Schedule.brushwork(self) -> List<Share> { @shares() + @painted.faces }

// The places that something is painted from.
pub fn Schedule.busy_places(self) -> Set<Place> {
  Set.of(@shares().map(share => share.place) + @faces.filter_map(work => work.place))
}

pub fn Schedule.faces_at(self, stage: Int) -> List<FaceWork> {
  @faces.filter(work => work.place?.stage == stage)
}

// Where scenes overlap, these count the wall once.
pub fn Schedule.scene_area(self) -> Int { area_of(union(@scenes.map(work => work.scene.area))) }
pub fn Schedule.missed_area(self) -> Int { area_of(union(@missed())) }

pub fn Schedule.area_at(self, grade: Grade) -> Int {
  area_of(union(@shares().filter(share => share.grade == grade).map(share => share.area)))
}

pub spec fn Schedule.is_at_risk(self, x: Int, y: Int) -> Bool {
  is_at_risk(@painted.finished, @brushwork(), x, y)
}

// The wall that later work may drip on, in pieces that don't overlap.
pub fn Schedule.at_risk(self) -> List<Rect> {
  claim every x: Int, y: Int {
    depth_at(result, x, y) == if @is_at_risk(x, y) { 1 } else { 0 }
  }

  union(risk_in(@painted.finished, @brushwork()))
}

pub fn Schedule.unreachable_scenes(self) -> List<SceneWork> {
  claim every work in @scenes {
    every x: Int, y: Int {
      if covers(work.coverage.missed, x, y) { result.has(work) }
    }
  }

  // No scene is listed for nothing.
  claim every work in result {
    @scenes.has(work) and any x: Int, y: Int { covers(work.coverage.missed, x, y) }
  }

  prove every work in @scenes {
    if work.coverage.missed.first() is some(piece) {
      covers(work.coverage.missed, piece.left, piece.bottom)
    }
  }

  @scenes.filter(work => not work.coverage.missed.is_empty())
}

pub fn Schedule.unserved_faces(self) -> List<FaceWork> {
  claim every work in @faces { result.has(work) == (work.place is none) }
  claim every work in result { @faces.has(work) }

  @faces.filter(work => work.place is none)
}

// Something is left out, and no tower could help, since it's all behind fixtures and steps.
pub fn Schedule.lacks_only_hidden_wall(self, wall: Wall) -> Bool {
  (missed, faces) = (@missed(), @unserved_faces())
  not (missed.is_empty() and faces.is_empty())
    and missed.all(piece => wall.sight_of(piece).in_view.is_empty())
    and faces.all(work => not wall.hiders_of(work.face.area).is_empty())
}

pub fn Schedule.is_complete(self) -> Bool {
  claim result
    == ((every work in @scenes { work.coverage.missed.is_empty() })
      and (every work in @faces { work.place is not none })
      and not (@avoids_drips and any x: Int, y: Int { @is_at_risk(x, y) }))

  @unreachable_scenes().is_empty()
    and @unserved_faces().is_empty()
    and not (@avoids_drips and @has_risk())
}

fn Schedule.has_risk(self) -> Bool {
  claim result == any x: Int, y: Int { @is_at_risk(x, y) }

  piece = risk_in(@painted.finished, @brushwork()).first_where(each => not each.is_empty())
    else return false
  prove @is_at_risk(piece.left, piece.bottom)
  true
}
