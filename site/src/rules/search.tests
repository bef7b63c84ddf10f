import ./reach { Stance }
import ./tower as towers { Rung }

type BayNumber = Int where 0 <= it <= 1
type LowRung = Int where 1 <= it <= 10
type Worth = Int where 1 <= it <= 9
type Offers = List<(BayNumber, LowRung, Worth)> where it.size <= 9
type Limit = Int where 0 <= it <= 6

fn leave_headroom(chosen: [Rated]) -> Bool {
  chosen.all(
    one => chosen.count(
      other => other.slot.bay == one.slot.bay and (other.slot.rung - one.slot.rung).abs() < 4
    ) == 1
  )
}

test "no other choice of slots is worth more than the best" (offers: Offers, limit: Limit) {
  stance = Stance { left: 0, right: 0, level: 0, pole_top: none }
  rated = offers.sorted()
    .map(((bay, rung, worth)) => Rated { slot: Slot { bay, rung: Rung(rung), stance }, worth })
  var most = 0
  for subset in 0..1 << rated.size {
    var some_of_them = List<Rated>()
    for i, each in rated {
      if ((subset >> i) & 1) == 1 { some_of_them.push(each) }
    }

    if some_of_them.size <= limit and leave_headroom(some_of_them) {
      most = max(most, some_of_them.sum(each => each.worth))
    }
  }

  chosen = best_together(rated, limit)
  expect chosen.size <= limit and leave_headroom(chosen) and chosen.all(each => rated.has(each))
  expect chosen.sum(each => each.worth) == most
}
