// Rectangles on the wall, in whole centimetres from its left end and from the floor.
import json { Json }

// The point (x, y) stands for the square centimetre above it and to its right. So a rectangle holds
// its left and bottom edges but not its right and top ones, and two that touch share no point.
pub data Rect is Json { left: Int, bottom: Int, right: Int, top: Int }

pub data Point { x: Int, y: Int }

pub fn Rect.width(self) -> Int { @right - @left }
pub fn Rect.height(self) -> Int { @top - @bottom }
pub fn Rect.is_empty(self) -> Bool { @right <= @left or @top <= @bottom }

pub fn Rect.area(self) -> Int {
  if @is_empty() { 0 } else { @width() * @height() }
}

pub fn Rect.middle_x(self) -> Int { (@left + @right) / 2 }
pub fn Rect.middle_y(self) -> Int { (@bottom + @top) / 2 }

pub fn Rect.has(self, x: Int, y: Int) -> Bool { @left <= x < @right and @bottom <= y < @top }

pub fn Rect.encloses(self, inner: Rect) -> Bool {
  @left <= inner.left and inner.right <= @right and @bottom <= inner.bottom and inner.top <= @top
}

pub fn Rect.shifted(self, across: Int, up: Int) -> Rect {
  Rect { left: @left + across, bottom: @bottom + up, right: @right + across, top: @top + up }
}

// The part that both have, which may be empty.
pub fn Rect.overlap(self, other: Rect) -> Rect {
  Rect {
    left: max(@left, other.left),
    bottom: max(@bottom, other.bottom),
    right: min(@right, other.right),
    top: min(@top, other.top),
  }
}

// This is asked very often, so it doesn't build the overlap.
pub fn Rect.meets(self, other: Rect) -> Bool {
  claim result == not @overlap(other).is_empty()

  @left < other.right
    and other.left < @right
    and @bottom < other.top
    and other.bottom < @top
    and not @is_empty()
    and not other.is_empty()
}

pub spec fn covers(region: [Rect], x: Int, y: Int) -> Bool {
  any piece in region { piece.has(x, y) }
}

// How many of the pieces have the point. It's never more than 1 if they don't overlap.
pub spec fn depth_at(region: [Rect], x: Int, y: Int) -> Int {
  region.count(piece => piece.has(x, y))
}

// What's left of this once the hole is cut out, in pieces that don't overlap.
fn Rect.minus(self, hole: Rect) -> List<Rect> {
  claim every x: Int, y: Int { covers(result, x, y) == (@has(x, y) and not hole.has(x, y)) }
  claim every x: Int, y: Int {
    depth_at(result, x, y) == if @has(x, y) and not hole.has(x, y) { 1 } else { 0 }
  }

  claim every piece in result { not piece.is_empty() }

  var pieces = List<Rect>()
  if @is_empty() { return pieces }
  cut = @overlap(hole)
  if cut.is_empty() { return [self] }

  if cut.top < @top { pieces.push(Rect { ..self, bottom: cut.top }) }
  if @left < cut.left { pieces.push(Rect { ..cut, left: @left, right: cut.left }) }
  if cut.right < @right { pieces.push(Rect { ..cut, left: cut.right, right: @right }) }
  if @bottom < cut.bottom { pieces.push(Rect { ..self, top: cut.bottom }) }
  pieces
}

// The part of a region that's outside the hole.
pub fn without(region: [Rect], hole: Rect) -> List<Rect> {
  claim every x: Int, y: Int {
    covers(result, x, y) == (covers(region, x, y) and not hole.has(x, y))
  }

  claim every x: Int, y: Int {
    depth_at(result, x, y) == if hole.has(x, y) { 0 } else { depth_at(region, x, y) }
  }

  claim every piece in result { not piece.is_empty() }

  var pieces = List<Rect>()
  for piece in region {
    if piece.meets(hole) {
      pieces.append(piece.minus(hole))
    } else if not piece.is_empty() {
      pieces.push(piece)
    }
  }

  pieces
}

// The part of a region that's inside the window.
pub fn within(region: [Rect], window: Rect) -> List<Rect> {
  claim every x: Int, y: Int {
    covers(result, x, y) == (covers(region, x, y) and window.has(x, y))
  }

  claim every x: Int, y: Int {
    depth_at(result, x, y) == if window.has(x, y) { depth_at(region, x, y) } else { 0 }
  }

  claim every piece in result { not piece.is_empty() and window.encloses(piece) }

  var pieces = List<Rect>()
  for piece in region {
    if piece.meets(window) { pieces.push(piece.overlap(window)) }
  }

  pieces
}

// Everything that the rectangles cover, in pieces that don't overlap.
pub fn union(rects: [Rect]) -> List<Rect> {
  claim every x: Int, y: Int { covers(result, x, y) == covers(rects, x, y) }
  claim every x: Int, y: Int {
    depth_at(result, x, y) == if covers(rects, x, y) { 1 } else { 0 }
  }

  var pieces = List<Rect>()
  for rect in rects {
    if pieces.any(piece => piece.meets(rect)) { pieces = without(pieces, rect) }
    if not rect.is_empty() { pieces.push(rect) }
  }

  pieces
}

// The pieces mustn't overlap, or what they share is counted twice.
pub fn area_of(region: [Rect]) -> Int { region.sum(piece => piece.area()) }
