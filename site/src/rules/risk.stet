// Finished work that's painted over later, from above, and so may be dripped on.
import ./coverage { Share }
import ./rect { Rect, covers, union }

// The point is painted at one stage, and some wall straight above it at a later one.
pub spec fn is_at_risk(shares: [Share], x: Int, y: Int) -> Bool {
  any share in shares {
    share.area.has(x, y) and is_under_later_work(shares, share, x, y)
  }
}

spec fn is_under_later_work(shares: [Share], share: Share, x: Int, y: Int) -> Bool {
  any later in shares {
    later.place.stage > share.place.stage and is_under(later.area, x, y)
  }
}

spec fn is_under(area: Rect, x: Int, y: Int) -> Bool {
  any higher: Int { higher > y and area.has(x, higher) }
}

// The pieces overlap where the shares do.
pub fn risk_in(shares: [Share]) -> List<Rect> {
  claim every x: Int, y: Int { covers(result, x, y) == is_at_risk(shares, x, y) }

  var pieces = List<Rect>()
  for at, share in shares {
    invariant every x: Int, y: Int {
      covers(pieces, x, y) == any done in shares[..at] {
        done.area.has(x, y) and is_under_later_work(shares, done, x, y)
      }
    }

    pieces.append(union(risk_to(share, shares)))
  }

  pieces
}

fn risk_to(share: Share, shares: [Share]) -> List<Rect> {
  claim every x: Int, y: Int {
    covers(result, x, y) == (share.area.has(x, y) and is_under_later_work(shares, share, x, y))
  }

  var pieces = List<Rect>()
  for later in shares {
    if later.place.stage <= share.place.stage { continue }
    if later.area.right <= share.area.left or share.area.right <= later.area.left { continue }
    piece = part_under(later.area, share.area)
    if piece == share.area { return [piece] }
    if not piece.is_empty() { pieces.push(piece) }
  }

  pieces
}

// The part of an area that has some of `upper` straight above it, which may be empty.
fn part_under(upper: Rect, area: Rect) -> Rect {
  claim every x: Int, y: Int {
    result.has(x, y) == (area.has(x, y) and is_under(upper, x, y))
  }

  if upper.is_empty() { return upper }
  area.overlap(Rect { ..upper, bottom: area.bottom, top: upper.top - 1 })
}
