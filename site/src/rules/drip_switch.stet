// The switch Avoid drips, and the painter's order. While it's on, the towers are in the order of
// the work. They're left so when it's turned off, and `remembers_order` is true from then until
// it's turned on again, or a tower is added, removed or changed. No other code reads or sets that
// field.
import ./kit { Kit }
import ./project { Project }
import ./reach { Painter }
import ./schedule { schedule_for }
import ./wall { Wall }

pub fn with_drips_allowed(project: Project) -> Project {
  Project { ..project, avoids_drips: false, remembers_order: true }
}

// Unless the painter's order is remembered, it starts as the one that he's been shown.
pub fn with_drips_avoided(project: Project) -> Project {
  claim identical(result, Project {
    ..project,
    towers: result.towers,
    avoids_drips: true,
    remembers_order: false,
  })

  claim is_permutation(result.towers, project.towers)

  if project.remembers_order {
    return Project { ..project, avoids_drips: true, remembers_order: false }
  }

  shown = schedule_for(project)
  towers = shown.setups.map(setup => setup.tower) + shown.set_aside.map(aside => aside.tower)
  Project { ..project, towers, avoids_drips: true }
}

// Every change to the open plan comes through here. Undo and opening another plan don't, so they
// bring back whatever order that plan remembered.
pub fn after_change(before: Project, changed: Project) -> Project {
  Project {
    ..changed,
    remembers_order: changed.remembers_order and changed.towers == before.towers,
  }
}

// Turning the switch off and on again gives him back his order, whatever has happened meanwhile to
// the wall, the parts or his height.
pub proof fn his_order_comes_back(project: Project, wall: Wall, kit: Kit, painter: Painter) {
  require project.avoids_drips

  spec off = with_drips_allowed(project)
  claim if with_drips_avoided(Project { ..off, wall, kit, painter }) returns on {
    identical(on, Project { ..project, wall, kit, painter, remembers_order: false })
  }
}
