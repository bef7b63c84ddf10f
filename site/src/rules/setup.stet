// A setup is a tower that can really be built. Only `erect` makes one.
import ./floor
import ./kit {
  Kit, Part, foot_margin, jack_travel, rail_height, rung_spacing, short_frame_height,
  tall_frame_height,
}
import ./pieces { count_all, count_in, frames_in_a_leg, height_of, stack_height }
import ./soundness {
  can_be_built, has_clear_platforms, has_frames_that_fit, is_firm, is_sound, stands_at,
}
import ./tower { Span, Tower }
import ./wall { Item, Wall }

// Why a tower can't be built. Each Text is the title of the item that's in the way.
pub type Fault =
  | past_the_wall
  | off_limits(Text)
  | foot_on(Text)
  | foot_on_edge
  | too_uneven
  | no_platform
  | no_headroom
  | platform_hits(Text)
  | too_tall
  | short_of(part: Part, needed: Int, available: Int)

// Every leg has the same frames, with the tall ones at the bottom. They start at `base`, which is
// the highest floor under any leg, and the other legs are jacked up to it.
pub type Setup {
  pub readonly tower: Tower,
  pub readonly base: Int,
  pub readonly tall_lifts: Int,
  pub readonly short_lifts: Int,
}
  claim @tall_lifts >= 0 and @short_lifts >= 0

pub fn Setup.level_of(self, rung: Int) -> Int { @base + rung * rung_spacing }
pub fn Setup.top_level(self) -> Int { @level_of(@tower.top_rung()) }

pub fn Setup.frame_top(self) -> Int {
  claim result == @base + stack_height(self)

  @base + @tall_lifts * tall_frame_height + @short_lifts * short_frame_height
}

// The fixtures between a bay's legs, which its braces may run into.
pub fn Setup.fixtures_in(self, bay: Int, wall: Wall) -> List<Item> {
  wall.all(:fixture).filter(item => item.is_over(@tower.leg_x(bay), @tower.leg_x(bay + 1)))
}

// One storey of frames.
pub data Lift { is_tall: Bool, bottom: Int, top: Int }

// These are what's drawn. They're the frames that are counted, each standing on the one below.
pub fn Setup.lifts(self) -> List<Lift> {
  spec frames = frames_in_a_leg(self)
  claim result.size == frames.size
  claim every i, lift in result {
    lift.is_tall == (frames[i] == :tall_frame)
      and lift.bottom == (if i == 0 { @base } else { result[i - 1].top })
      and lift.top == lift.bottom + height_of(frames[i])
  }

  var lifts = List<Lift>(), bottom = @base
  for i in 0..@tall_lifts + @short_lifts {
    is_tall = i < @tall_lifts
    top = bottom + if is_tall { tall_frame_height } else { short_frame_height }
    lifts.push(Lift { is_tall, bottom, top })
    bottom = top
  }

  lifts
}

fn Setup.braces(self, span: Span) -> Int {
  @tower.bays.count(bay => bay.span == span) * (@tall_lifts + @short_lifts)
}

// A frame stands on two jacks, each bay has a cross brace for each lift of frames, and each
// platform has a guardrail.
pub fn Setup.needs(self, part: Part) -> Int {
  claim result == count_in(self, part)

  proof count_all(self, part)
  match part {
    :tall_frame => @tower.leg_count() * @tall_lifts
    :short_frame => @tower.leg_count() * @short_lifts
    :jack => @tower.leg_count() * 2
    :long_brace => @braces(:long)
    :short_brace => @braces(:short)
    :long_platform | :long_rail => @tower.platforms_hung(:long)
    :short_platform | :short_rail => @tower.platforms_hung(:short)
  }
}

pub spec fn is_within_kit(setup: Setup, kit: Kit) -> Bool {
  every part: Part { count_in(setup, part) <= (kit.counts.get(part) else 0) }
}

// Nothing from the first sole plate to the last is over floor that's marked off limits.
pub spec fn keeps_off_forbidden_floor(tower: Tower, wall: Wall) -> Bool {
  every item in wall.items {
    if item.kind == :off_limits {
      item.area.right <= tower.left - foot_margin or tower.right() + foot_margin <= item.area.left
    }
  }
}

// Returns the height that the tower's frames would start at, whatever its platforms.
fn base_level(tower: Tower, wall: Wall) -> Int fails Fault {
  claim if succeeds { keeps_off_forbidden_floor(tower, wall) }
  claim if succeeds { stands_at(tower, wall, result) }
  claim every base: Int {
    if stands_at(tower, wall, base) { succeeds and result == base }
  }

  (left, right) = tower.footprint()
  if left < 0 or right > wall.width { fail Fault.past_the_wall }
  for item in wall.items {
    if item.kind == :off_limits and item.is_over(left, right) {
      fail Fault.off_limits(item.title())
    }
  }

  var lowest: Int = wall.height, highest = 0
  for x in tower.legs() {
    level = level_under_foot(wall, x)
    (lowest, highest) = (min(lowest, level), max(highest, level))
  }

  if highest - lowest > jack_travel { fail Fault.too_uneven }
  highest
}

fn level_under_foot(wall: Wall, x: Int) -> Int fails Fault {
  claim if succeeds { is_firm(wall, x, result) }
  claim every level: Int {
    if is_firm(wall, x, level) { succeeds and result == level }
  }

  (left, right) = (x - foot_margin, x + foot_margin)
  for item in wall.items {
    if item.kind == :fixture and item.is_over(left, right) { fail Fault.foot_on(item.title()) }
  }

  if not floor.is_level(wall, left, right) { fail Fault.foot_on_edge }
  floor.level_at(wall, x)
}

spec fn will_do(tall: Int, short: Int, top_rung: Int, legs: Int, kit: Kit) -> Bool {
  tall >= 0
    and short >= 0
    and legs * tall <= (kit.counts.get(:tall_frame) else 0)
    and legs * short <= (kit.counts.get(:short_frame) else 0)
    and tall * 200 + short * 100 >= top_rung * 50 + 100
}

// Returns how many tall and short frames go in each leg. It makes the lowest stack that it can from
// the fewest frames, and asks for more tall frames than there are only if nothing else will do.
fn choose_lifts(top_rung: Int, legs: Int, kit: Kit) -> (Int, Int) {
  require top_rung >= 1 and legs >= 2
  claim result.0 >= 0 and result.1 >= 0
  claim result.0 * tall_frame_height + result.1 * short_frame_height
    >= top_rung * rung_spacing + rail_height

  // If the kit has the frames for some stack that's high enough, it has them for this one, which is
  // no higher and needs no more braces.
  claim every tall: Int, short: Int {
    if will_do(tall, short, top_rung, legs, kit) {
      will_do(result.0, result.1, top_rung, legs, kit)
        and result.0 * 200 + result.1 * 100 <= tall * 200 + short * 100
        and result.0 + result.1 <= tall + short
    }
  }

  metres = (top_rung * rung_spacing + rail_height).ceil_div(short_frame_height)
  tall_to_hand = min(kit.available(:tall_frame) / legs, metres / 2)
  short_to_hand = min(kit.available(:short_frame) / legs, metres - 2 * tall_to_hand)
  tall = (metres - short_to_hand).ceil_div(2)
  (tall, max(0, metres - 2 * tall))
}

// A bay may straddle a fixture or a step, as long as its platforms are above it.
fn check_platforms(setup: Setup, wall: Wall) fails Fault {
  claim succeeds == has_clear_platforms(setup.tower, wall, setup.base)

  for i, bay in setup.tower.bays {
    if not bay.has_headroom() { fail Fault.no_headroom }
    lowest = bay.rungs.min() else continue
    (left, right) = (setup.tower.leg_x(i), setup.tower.leg_x(i + 1))
    for item in wall.items {
      if item.kind.is_on_floor
          and item.is_over(left, right)
          and item.area.top >= setup.level_of(lowest) {
        fail Fault.platform_hits(item.title())
      }
    }
  }
}

pub fn erect(tower: Tower, wall: Wall, kit: Kit) -> Setup fails Fault {
  claim if succeeds { result.tower == tower }
  claim if succeeds { is_sound(result, wall, kit) }
  claim if fails { not can_be_built(tower, wall, kit) }
  claim if succeeds {
    is_within_kit(result, kit) and keeps_off_forbidden_floor(tower, wall)
  }

  // Whatever the footprint is taken to be, no leg comes down on forbidden floor.
  claim if succeeds {
    every leg in 0..tower.leg_count() {
      every item in wall.items {
        item.kind != :off_limits or not item.area.left <= tower.leg_x(leg) <= item.area.right
      }
    }
  }

  // The parts list can't be kept short by leaving a platform without frames to hold its guardrail.
  claim if succeeds {
    every bay in tower.bays {
      every rung in bay.rungs {
        result.level_of(rung) + rail_height <= result.frame_top() <= wall.height
      }
    }
  }

  base = base_level(tower, wall)
  top_rung = tower.top_rung()

  // Any platform at all makes the top rung at least 1.
  prove every bay in tower.bays { bay.rungs.is_empty() or 1 <= bay.rungs[0] <= top_rung }
  if top_rung < 1 { fail Fault.no_platform }

  (tall_lifts, short_lifts) = choose_lifts(top_rung, tower.leg_count(), kit)
  setup = Setup { tower, base, tall_lifts, short_lifts }

  // If any frames would do, these will.
  prove every other: Setup {
    if other.tower == tower and is_sound(other, wall, kit) {
      has_frames_that_fit(setup, wall) and is_within_kit(setup, kit)
    }
  } by {
    count_all(other, :tall_frame)
    count_all(other, :short_frame)
    prove stack_height(other) >= top_rung * 50 + 100
    prove will_do(other.tall_lifts, other.short_lifts, top_rung, tower.leg_count(), kit)
    prove will_do(tall_lifts, short_lifts, top_rung, tower.leg_count(), kit)
    prove tall_lifts + short_lifts <= other.tall_lifts + other.short_lifts
    prove stack_height(setup) <= stack_height(other)
    prove every part: Part { count_in(setup, part) <= kit.available(part) } by {
      count_all(setup, part)
      count_all(other, part)
    }
  }

  check_platforms(setup, wall)
  if setup.frame_top() > wall.height { fail Fault.too_tall }
  for part in Part.all {
    (needed, available) = (setup.needs(part), kit.available(part))
    if needed > available { fail Fault.short_of(part, needed, available) }
  }

  setup
}

pub fn try_erect(tower: Tower, wall: Wall, kit: Kit) -> Setup? {
  erect(tower, wall, kit) catch _ { return none }
}

pub fn fault_in(tower: Tower, wall: Wall, kit: Kit) -> Fault? {
  claim (result is none) == can_be_built(tower, wall, kit)

  _ = erect(tower, wall, kit) catch fault { return fault }
  none
}
