// Which towers can be built, as README.md has it. Only proofs use this. The measurements are
// written out afresh, in centimetres, so that a slip in one of the code's constants is noticed.
import ./floor { has_level }
import ./kit { Kit }
import ./pieces { stack_height }
import ./setup { Setup, is_within_kit }
import ./tower { Bay, Tower }
import ./wall { Item, Wall }

spec fn is_between(item: Item, left: Int, right: Int) -> Bool {
  item.area.left < right and left < item.area.right
}

// From its first sole plate to its last, it's in front of the wall and over no forbidden floor.
pub spec fn has_room(tower: Tower, wall: Wall) -> Bool {
  (left, right) = (tower.left - 10, tower.leg_x(tower.bays.size) + 10)
  0 <= left and right <= wall.width and every item in wall.items {
    not (item.kind == :off_limits and is_between(item, left, right))
  }
}

// The sole plate of a leg at `x` lies flat at that level, and on no fixture.
pub spec fn is_firm(wall: Wall, x: Int, level: Int) -> Bool {
  (every under in x - 10..x + 10 { has_level(wall, under, level) }) and every item in wall.items {
    not (item.kind == :fixture and is_between(item, x - 10, x + 10))
  }
}

// The frames start at the level of the highest leg, and jacks bring the others up to it.
pub spec fn stands_at(tower: Tower, wall: Wall, base: Int) -> Bool {
  has_room(tower, wall)
    and (every leg in 0..=tower.bays.size {
      any level: Int {
        is_firm(wall, tower.leg_x(leg), level) and 0 <= base - level <= 60
      }
    })
    and any leg in 0..=tower.bays.size { is_firm(wall, tower.leg_x(leg), base) }
}

pub spec fn leaves_headroom(bay: Bay) -> Bool {
  every later in 0..bay.rungs.size {
    every earlier in 0..later { (bay.rungs[later] - bay.rungs[earlier]).abs() * 50 >= 200 }
  }
}

// Each platform has headroom, and is above whatever its bay straddles.
pub spec fn has_clear_platforms(tower: Tower, wall: Wall, base: Int) -> Bool {
  every i, bay in tower.bays {
    leaves_headroom(bay) and every rung in bay.rungs {
      every item in wall.items {
        if item.kind is :step | :fixture | :off_limits
            and is_between(item, tower.leg_x(i), tower.leg_x(i + 1)) {
          item.area.top < base + rung * 50
        }
      }
    }
  }
}

// The frames rise a metre above every platform, for its guardrail, and never above the wall.
pub spec fn has_frames_that_fit(setup: Setup, wall: Wall) -> Bool {
  height = stack_height(setup)
  setup.base + height <= wall.height and every bay in setup.tower.bays {
    every rung in bay.rungs { rung * 50 + 100 <= height }
  }
}

pub spec fn is_sound(setup: Setup, wall: Wall, kit: Kit) -> Bool {
  stands_at(setup.tower, wall, setup.base)
    and (any bay in setup.tower.bays { not bay.rungs.is_empty() })
    and has_clear_platforms(setup.tower, wall, setup.base)
    and has_frames_that_fit(setup, wall)
    and is_within_kit(setup, kit)
}

// With any stack of frames, and not only the one that the code would choose.
pub spec fn can_be_built(tower: Tower, wall: Wall, kit: Kit) -> Bool {
  any setup: Setup { setup.tower == tower and is_sound(setup, wall, kit) }
}
