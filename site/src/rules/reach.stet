// What a painter can reach from one place to stand.
import json { Json }
import ./floor { Tread }
import ./kit { rung_spacing }
import ./pieces { stack_height }
import ./rect { Rect, covers, within, without }
import ./setup { Setup }
import ./tower { headroom_rungs }

// How far a brush goes past the end of a platform.
pub const side_reach = 40

// A pole is in the way of the brush for this far to each side.
pub const pole_shadow = 10

pub const min_stature = 140
pub const max_stature = 200

pub type Stature = Int where min_stature <= it <= max_stature
pub data Painter is Json { height: Stature = 170 }

// He works at ease from his hips to just over his head, but no higher than the next platform may
// hang. Each is measured from his feet.
pub fn Painter.stoops_below(self) -> Int { @height / 2 }

pub fn Painter.stretches_above(self) -> Int {
  min(@height * 21 / 20, headroom_rungs * rung_spacing)
}

pub fn Painter.highest_reach(self) -> Int { @height * 5 / 4 }

// The best comes first.
pub table Grade | label: Str {
  comfortable   | "Comfortable"
  stooping      | "Stooping"
  stretching    | "Stretching"
}

// A platform, which has a pole at each end that rises to `pole_top`, or a tread of the floor, which
// has none.
pub data Stance { left: Int, right: Int, level: Int, pole_top: Int? }

pub fn on_platform(setup: Setup, bay: Int, rung: Int) -> Stance {
  claim result.left == setup.tower.leg_x(bay) and result.right == setup.tower.leg_x(bay + 1)
  claim result.level == setup.base + rung * 50
  claim result.pole_top is some(top) and top == setup.base + stack_height(setup)

  Stance {
    left: setup.tower.leg_x(bay),
    right: setup.tower.leg_x(bay + 1),
    level: setup.level_of(rung),
    pole_top: setup.frame_top(),
  }
}

pub fn on_tread(tread: Tread) -> Stance {
  claim (result.left, result.right, result.level) == (tread.left, tread.right, tread.level)
  claim result.pole_top is none

  Stance { left: tread.left, right: tread.right, level: tread.level, pole_top: none }
}

pub fn platforms_of(setup: Setup) -> List<Stance> {
  claim every stance in result { is_platform_of(setup, stance) }
  claim every stance: Stance {
    if is_platform_of(setup, stance) { result.has(stance) }
  }

  claim every i, bay in setup.tower.bays {
    every rung in bay.rungs { result.has(on_platform(setup, i, rung)) }
  }

  var stances = List<Stance>()
  for i, bay in setup.tower.bays {
    for rung in bay.rungs { stances.push(on_platform(setup, i, rung)) }
  }

  stances
}

pub spec fn is_platform_of(setup: Setup, stance: Stance) -> Bool {
  any i, bay in setup.tower.bays {
    stance.left == setup.tower.leg_x(i)
      and stance.right == setup.tower.leg_x(i + 1)
      and (stance.pole_top is some(top) and top == setup.base + stack_height(setup))
      and any rung in bay.rungs { stance.level == setup.base + rung * 50 }
  }
}

// The next three say what reach means, point by point, with README.md's numbers written out
// afresh. The code below works in rectangles, and is proved to agree with them.

spec fn is_in_line_with_pole(stance: Stance, x: Int) -> Bool {
  stance.pole_top is not none and (-10 <= x - stance.left < 10 or -10 <= x - stance.right < 10)
}

pub spec fn can_reach(painter: Painter, stance: Stance, x: Int, y: Int) -> Bool {
  stance.left - 40 <= x < stance.right + 40
    and 0 <= y - stance.level < painter.height * 125 / 100
    and not (is_in_line_with_pole(stance, x) and y < (stance.pole_top else 0))
}

pub spec fn grade_at(painter: Painter, stance: Stance, x: Int, y: Int) -> Grade? {
  if not can_reach(painter, stance, x, y) { return none }
  if y - stance.level < painter.height / 2 { return Grade.stooping }
  is_in_front = stance.left <= x < stance.right and not is_in_line_with_pole(stance, x)
  if is_in_front and y - stance.level < min(painter.height * 105 / 100, 200) {
    Grade.comfortable
  } else {
    Grade.stretching
  }
}

// All that he could reach if there were no poles.
pub fn Stance.sweep(self, painter: Painter) -> Rect {
  Rect {
    left: @left - side_reach,
    bottom: @level,
    right: @right + side_reach,
    top: @level + painter.highest_reach(),
  }
}

// The strips of the sweep that lie behind a pole. They're empty on the floor.
pub fn Stance.shadows(self, painter: Painter) -> [Rect; 2] {
  top = min(@pole_top else @level, @level + painter.highest_reach())
  [
    Rect { left: @left - pole_shadow, bottom: @level, right: @left + pole_shadow, top },
    Rect { left: @right - pole_shadow, bottom: @level, right: @right + pole_shadow, top },
  ]
}

pub fn Stance.comfort(self, painter: Painter) -> Rect {
  claim every x: Int, y: Int {
    result.has(x, y) == (grade_at(painter, self, x, y) == Grade.comfortable)
  }

  margin = if @pole_top is none { 0 } else { pole_shadow }
  Rect {
    left: @left + margin,
    bottom: @level + painter.stoops_below(),
    right: @right - margin,
    top: @level + painter.stretches_above(),
  }
}

pub fn Stance.reach(self, painter: Painter) -> List<Rect> {
  claim every x: Int, y: Int { covers(result, x, y) == can_reach(painter, self, x, y) }

  shadows = @shadows(painter)
  without(without([@sweep(painter)], shadows[0]), shadows[1])
}

pub fn Stance.zone(self, painter: Painter, grade: Grade) -> List<Rect> {
  claim every x: Int, y: Int {
    covers(result, x, y) == (grade_at(painter, self, x, y) == grade)
  }

  low_part = Rect { ..@sweep(painter), top: @level + painter.stoops_below() }
  match grade {
    :comfortable => [@comfort(painter)]
    :stooping => within(@reach(painter), low_part)
    :stretching => without(without(@reach(painter), low_part), @comfort(painter))
  }
}
