// Every way to stand a tower at the wall, and every platform that each could carry.
import ./kit { Kit }
import ./reach { Stance, on_platform, side_reach }
import ./rect { Rect }
import ./setup { erect }
import ./tower { Bay, Bays, Position, Rung, Span, Tower, all_rungs, max_bays, position_step }
import ./wall { Wall }

// A platform that can be built, and where the painter would stand if it were the highest.
pub data Slot { bay: Int, rung: Rung, stance: Stance }

// The tower has no platforms yet. `window` is the strip of wall that any of them might reach.
pub data Footing { tower: Tower, slots: List<Slot>, window: Rect }

// Those with the fewest bays come first.
fn layouts() -> List<List<Bay>> {
  var all = List<List<Bay>>(), shorter: List<List<Bay>> = [[]]
  for _ in 0..max_bays {
    shorter = shorter.flat_map(bays => Span.all.map(span => bays + [Bay { span }]))
    all.extend(shorter)
  }

  all
}

fn slots_of(tower: Tower, wall: Wall, kit: Kit) -> List<Slot> {
  var slots = List<Slot>()
  for bay in 0..tower.bays.size {
    for rung in all_rungs() {
      // A fixture rules out the low rungs. Any other fault rules out all that are higher too.
      setup = erect(tower.with_platform(bay, rung), wall, kit) catch fault {
        if fault is :platform_hits(_) { continue }
        break
      }

      slots.push(Slot { bay, rung, stance: on_platform(setup, bay, rung) })
    }
  }

  slots
}

pub fn footings(wall: Wall, kit: Kit) -> List<Footing> {
  var found = List<Footing>()
  for bays in layouts() {
    for left in 0..wall.width by position_step {
      tower = Tower { left, bays }
      slots = slots_of(tower, wall, kit)
      window = Rect { ..wall.bounds(), left: left - side_reach, right: tower.right() + side_reach }
      if not slots.is_empty() { found.push(Footing { tower, slots, window }) }
    }
  }

  found
}
