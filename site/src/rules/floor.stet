// What the floor offers to stand on.
import ./wall { Wall }

// The painter can't stand on a tread that's narrower than this.
const least_tread = 30

// A stretch of floor that's all at one height.
pub data Tread { left: Int, right: Int, level: Int }

// Where steps overlap, the highest one is the floor.
pub fn level_at(wall: Wall, x: Int) -> Int {
  var level = 0
  for item in wall.items {
    if item.kind == :step and item.is_over(x, x + 1) { level = max(level, item.area.top) }
  }

  level
}

pub fn is_level(wall: Wall, left: Int, right: Int) -> Bool {
  level = level_at(wall, left)
  wall.items.all(item => {
    item.kind != :step or [item.area.left, item.area.right].all(edge => {
      edge <= left or right <= edge or level_at(wall, edge) == level
    })
  })
}

fn is_free(wall: Wall, left: Int, right: Int) -> Bool {
  not wall.items.any(item => item.kind is :fixture | :off_limits and item.is_over(left, right))
}

spec fn is_allowed(tread: Tread, wall: Wall) -> Bool {
  every item in wall.items {
    if item.kind == :off_limits {
      every x: Int {
        not (tread.left <= x < tread.right and item.area.left <= x < item.area.right)
      }
    }
  }
}

// The stretches that the painter may stand on, from left to right.
pub fn treads(wall: Wall) -> List<Tread> {
  claim every tread in result { is_allowed(tread, wall) }

  var edges: List<Int> = [0, wall.width]
  for item in wall.items {
    if item.kind.is_on_floor { edges.extend([item.area.left, item.area.right]) }
  }

  edges.sort()

  var found = List<Tread>()
  for i in 1..edges.size {
    invariant every tread in found { is_allowed(tread, wall) }

    (left, right) = (edges[i - 1], edges[i])
    if left == right or not is_free(wall, left, right) { continue }

    level = level_at(wall, left)
    if found.last() is some(last) and last.right == left and last.level == level {
      found[found.size - 1].right = right
    } else {
      found.push(Tread { left, right, level })
    }
  }

  found.filter(tread => tread.right - tread.left >= least_tread)
}
