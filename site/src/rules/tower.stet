// A tower as it's wished for: where it stands, its bays and their platforms. Whether it can be
// built is for setup.stet to say.
import json { Json }
import ./kit { Kit, foot_margin }
import ./soundness { leaves_headroom }

pub const max_bays = 3

// Towers stand at multiples of this, along the wall.
pub const position_step = 10

// Platforms in one bay have to be this many rungs apart, to leave room to stand.
pub const headroom_rungs = 4

pub table Span | label: Str | length: Int {
  long         | "Long"     | 250
  short        | "Short"    | 150
}

Span is Json

pub const max_rung = 24

pub type Rung = Int where 1 <= it <= max_rung
pub type Position = Int where 0 <= it <= 2000 and it % position_step == 0

pub fn all_rungs() -> List<Rung> { List.filled_by(max_rung, i => Rung(i + 1)) }

// `rungs` has one for each platform, counted from the foot of the frames.
pub data Bay is Json { span: Span, rungs: List<Rung> = [] }
pub type Bays = List<Bay> where 1 <= it.size <= max_bays

// A leg is a stack of frames, seen edge on. There's one at each end of each bay.
pub data Tower { key id: Int = 0, left: Position, bays: Bays }

pub Tower is Json {
  version = 2

  fn upgrade(take old: TowerV1) -> Tower {
    Tower { id: old.id, left: position_near(old.left), bays: old.bays }
  }
}

// A tower could once be saved at any centimetre. It now goes to the nearest position, as it would
// if that were typed, so that the rest of its plan isn't lost.
type AnyCentimetre = Int where 0 <= it <= 2000
data TowerV1 { key id: Int = 0, left: AnyCentimetre, bays: Bays }

pub TowerV1 is Json

pub fn Tower.leg_count(self) -> Int { @bays.size + 1 }

pub fn Tower.leg_x(self, leg: Int) -> Int {
  require 0 <= leg <= @bays.size
  claim never panics
  claim result == @left + @bays[..leg].sum(bay => if bay.span == :long { 250 } else { 150 })

  @left + @bays[..leg].sum(bay => bay.span.length)
}

pub fn Tower.right(self) -> Int { @leg_x(@bays.size) }
pub fn Tower.legs(self) -> List<Int> { List.filled_by(@leg_count(), leg => @leg_x(leg)) }

// The stretch of floor that it takes, with its sole plates.
pub fn Tower.footprint(self) -> (Int, Int) { (@left - foot_margin, @right() + foot_margin) }

// The farthest along a wall that its left leg can go.
pub fn Tower.last_position(self, wall_width: Int) -> Int {
  (wall_width - foot_margin - (@right() - @left)) / position_step * position_step
}

pub spec fn have_the_same_legs(one: Tower, other: Tower) -> Bool {
  one.bays.size == other.bays.size
    and every leg in 0..=one.bays.size { one.leg_x(leg) == other.leg_x(leg) }
}

pub fn Tower.stands_where(self, other: Tower) -> Bool {
  claim result == have_the_same_legs(self, other)

  @legs() == other.legs()
}

pub fn Tower.is_beside(self, other: Tower) -> Bool {
  @left <= other.right() and other.left <= @right()
}

pub fn Tower.platforms_hung(self, span: Span) -> Int {
  @bays.sum(bay => if bay.span == span { bay.rungs.size } else { 0 })
}

// A platform is no use without its guardrail.
pub fn platforms_to_hand(span: Span, kit: Kit) -> Int {
  match span {
    :long => min(kit.available(:long_platform), kit.available(:long_rail))
    :short => min(kit.available(:short_platform), kit.available(:short_rail))
  }
}

// Whether there's headroom for a platform on a rung, and one to spare for that bay.
pub fn Tower.can_take_platform(self, bay: Int, rung: Int, kit: Kit) -> Bool {
  span = @bays[bay].span
  @bays[bay].has_room_at(rung) and @platforms_hung(span) < platforms_to_hand(span, kit)
}

// It's 0 if there's no platform.
pub fn Tower.top_rung(self) -> Int {
  claim every bay in @bays {
    every rung in bay.rungs { rung <= result }
  }

  claim never panics
  claim result == 0 or any bay in @bays {
    any rung in bay.rungs { rung == result }
  }

  var highest = 0
  for bay in @bays {
    for rung in bay.rungs { highest = max(highest, rung) }
  }

  highest
}

pub fn Bay.has_room_at(self, rung: Int) -> Bool {
  @rungs.all(other => (other - rung).abs() >= headroom_rungs)
}

pub fn Bay.has_headroom(self) -> Bool {
  claim result == leaves_headroom(self)

  for i, rung in @rungs {
    if @rungs[..i].any(other => (other - rung).abs() < headroom_rungs) { return false }
  }

  true
}

// Puts a platform on a rung, in place of any that would leave it no headroom.
pub fn Tower.with_platform(self, bay: Int, rung: Rung) -> Tower {
  var changed = self
  edit rungs = changed.bays[bay].rungs
  rungs.retain(other => (other - rung).abs() >= headroom_rungs)
  rungs.push(rung)
  rungs.sort()
  changed
}

pub fn Tower.without_platform(self, bay: Int, rung: Rung) -> Tower {
  var changed = self
  changed.bays[bay].rungs.retain(other => other != rung)
  changed
}

pub fn Tower.with_platform_moved(self, bay: Int, from: Rung, to: Rung) -> Tower {
  var changed = @without_platform(bay, from)
  changed.bays[bay].rungs.push(to)
  changed.bays[bay].rungs.sort()
  changed
}

pub fn Tower.with_span(self, bay: Int, span: Span) -> Tower {
  var changed = self
  changed.bays[bay].span = span
  changed
}

// Taking off the first bay leaves the others where they stand.
pub fn Tower.without_bay(self, bay: Int) -> Tower {
  left = if bay == 0 { Position(@leg_x(1)) } else { @left }
  Tower { id: @id, left, bays: @bays[..bay] + @bays[bay + 1..] }
}

// The nearest place to `x` at which a tower may be put.
pub fn position_near(x: Int) -> Position {
  claim if 0 <= x <= 2000 { -5 < result - x <= 5 }

  (x + position_step / 2).clamp(0, 2000) / position_step * position_step
}
