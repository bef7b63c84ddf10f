// What the floor offers to stand on.
import ./wall { Wall }

// The painter can't stand on a tread that's narrower than this.
const least_tread = 30

// A stretch of floor that's all at one height.
pub data Tread { left: Int, right: Int, level: Int }

// The next few say what the floor is, centimetre by centimetre. The code below works from the
// edges of things, and is proved to agree with them.

// Where steps overlap, the highest one is the floor.
pub spec fn has_level(wall: Wall, x: Int, level: Int) -> Bool {
  level >= 0
    and (every item in wall.items {
      if item.kind == :step and item.area.left <= x < item.area.right { item.area.top <= level }
    })
    and (level == 0 or any item in wall.items {
      item.kind == :step and item.area.left <= x < item.area.right and item.area.top == level
    })
}

// It's in front of the wall, and is neither off limits nor under a fixture.
pub spec fn is_open(wall: Wall, x: Int) -> Bool {
  0 <= x < wall.width and every item in wall.items {
    if item.kind is :fixture | :off_limits { not item.area.left <= x < item.area.right }
  }
}

pub spec fn can_stand_on(wall: Wall, tread: Tread) -> Bool {
  tread.right - tread.left >= 30 and is_even(wall, tread)
}

spec fn is_even(wall: Wall, tread: Tread) -> Bool {
  every x in tread.left..tread.right { is_open(wall, x) and has_level(wall, x, tread.level) }
}

pub spec fn Tread.encloses(self, inner: Tread) -> Bool {
  @left <= inner.left and inner.right <= @right and @level == inner.level
}

pub fn level_at(wall: Wall, x: Int) -> Int {
  claim has_level(wall, x, result)

  var level = 0
  for item in wall.items {
    if item.kind == :step and item.is_over(x, x + 1) { level = max(level, item.area.top) }
  }

  level
}

pub fn is_level(wall: Wall, left: Int, right: Int) -> Bool {
  require left < right
  claim result == every x in left..right { has_level(wall, x, level_at(wall, left)) }

  level = level_at(wall, left)
  wall.items.all(item => {
    item.kind != :step or [item.area.left, item.area.right].all(edge => {
      edge <= left or right <= edge or level_at(wall, edge) == level
    })
  })
}

fn is_free(wall: Wall, left: Int, right: Int) -> Bool {
  not wall.items.any(item => item.kind is :fixture | :off_limits and item.is_over(left, right))
}

// The ends of the wall and of everything on the floor, from left to right.
fn edges_of(wall: Wall) -> List<Int> {
  claim result.has(0) and result.has(wall.width)
  claim every item in wall.items {
    if item.kind.is_on_floor { result.has(item.area.left) and result.has(item.area.right) }
  }

  claim every edge in result { 0 <= edge <= wall.width }
  claim every later in 0..result.size {
    every earlier in 0..later { result[earlier] <= result[later] }
  }

  var edges: List<Int> = [0, wall.width]
  for item in wall.items {
    if item.kind.is_on_floor { edges.extend([item.area.left, item.area.right]) }
  }

  edges.sort()
  edges
}

// Between one edge and the next, the floor is the same all along.
proof fn same_between_edges(wall: Wall, left: Int, right: Int) {
  require 0 <= left < right <= wall.width
  require every item in wall.items {
    if item.kind.is_on_floor {
      not left < item.area.left < right and not left < item.area.right < right
    }
  }

  claim every x in left..right { is_open(wall, x) == is_free(wall, left, right) }
  claim every x in left..right { has_level(wall, x, level_at(wall, left)) }
}

// The stretches that the painter may stand on, from left to right.
pub fn treads(wall: Wall) -> List<Tread> {
  claim every tread in result { can_stand_on(wall, tread) }

  // No floor is overlooked, and none is cut into pieces that a face might straddle.
  claim every stretch: Tread {
    if can_stand_on(wall, stretch) {
      any tread in result { tread.encloses(stretch) }
    }
  }

  edges = edges_of(wall)
  var found = List<Tread>()
  for i in 1..edges.size {
    invariant every tread in found { is_even(wall, tread) }
    invariant every tread in found { tread.left < tread.right <= edges[i - 1] }
    invariant every at in 0..found.size - 1 { found[at].right < edges[i - 1] }
    invariant every stretch: Tread {
      if stretch.left < stretch.right <= edges[i - 1] and is_even(wall, stretch) {
        any tread in found { tread.encloses(stretch) }
      }
    }

    (left, right) = (edges[i - 1], edges[i])
    if left == right { continue }

    // This is why one look at each piece is enough.
    proof same_between_edges(wall, left, right)
    if not is_free(wall, left, right) { continue }

    level = level_at(wall, left)

    // An even stretch that runs on into this piece began on the last tread.
    prove every stretch: Tread {
      if stretch.left < left < stretch.right and is_even(wall, stretch) {
        stretch.level == level
          and found.size > 0
          and found[found.size - 1].encloses(Tread { ..stretch, right: left })
      }
    } by {
      prove is_even(wall, Tread { ..stretch, right: left })
    }

    if found.last() is some(last) and last.right == left and last.level == level {
      found[found.size - 1].right = right
    } else {
      found.push(Tread { left, right, level })
    }
  }

  found.filter(tread => tread.right - tread.left >= least_tread)
}
