// Finished work that's painted over later, from above, and so may be dripped on.
import ./coverage { Share }
import ./rect { Rect, covers, union }

// Wall that's already painted comes before stage 0.
const before_the_plan = -1

// The point is finished, or is painted at one stage, and some wall straight above it at a later
// one.
pub spec fn is_at_risk(finished: [Rect], shares: [Share], x: Int, y: Int) -> Bool {
  (covers(finished, x, y) and is_under_later_work(shares, before_the_plan, x, y))
    or is_out_of_order(shares, x, y)
}

spec fn is_out_of_order(shares: [Share], x: Int, y: Int) -> Bool {
  any share in shares {
    share.area.has(x, y) and is_under_later_work(shares, share.place.stage, x, y)
  }
}

spec fn is_under_later_work(shares: [Share], stage: Int, x: Int, y: Int) -> Bool {
  any later in shares { later.place.stage > stage and is_under(later.area, x, y) }
}

spec fn is_under(area: Rect, x: Int, y: Int) -> Bool {
  any higher: Int { higher > y and area.has(x, higher) }
}

// The pieces overlap where the shares do.
pub fn risk_in(finished: [Rect], shares: [Share]) -> List<Rect> {
  claim every x: Int, y: Int { covers(result, x, y) == is_at_risk(finished, shares, x, y) }

  var pieces = out_of_order(shares)
  for area in finished { pieces.append(union(risk_to(area, before_the_plan, shares))) }
  pieces
}

// The part of the risk that another order, or other setups, might avoid.
pub fn out_of_order(shares: [Share]) -> List<Rect> {
  claim every x: Int, y: Int { covers(result, x, y) == is_out_of_order(shares, x, y) }

  var pieces = List<Rect>()
  for at, share in shares {
    invariant every x: Int, y: Int {
      covers(pieces, x, y) == any done in shares[..at] {
        done.area.has(x, y) and is_under_later_work(shares, done.place.stage, x, y)
      }
    }

    pieces.append(union(risk_to(share.area, share.place.stage, shares)))
  }

  pieces
}

fn risk_to(area: Rect, stage: Int, shares: [Share]) -> List<Rect> {
  claim every x: Int, y: Int {
    covers(result, x, y) == (area.has(x, y) and is_under_later_work(shares, stage, x, y))
  }

  var pieces = List<Rect>()
  for later in shares {
    if later.place.stage <= stage { continue }
    if later.area.right <= area.left or area.right <= later.area.left { continue }
    piece = part_under(later.area, area)
    if piece == area { return [piece] }
    if not piece.is_empty() { pieces.push(piece) }
  }

  pieces
}

// The part of an area that has some of `upper` straight above it, which may be empty.
fn part_under(upper: Rect, area: Rect) -> Rect {
  claim every x: Int, y: Int {
    result.has(x, y) == (area.has(x, y) and is_under(upper, x, y))
  }

  if upper.is_empty() { return upper }
  area.overlap(Rect { ..upper, bottom: area.bottom, top: upper.top - 1 })
}
