// The order of the setups: from the top down, with as few moves as that allows.
import ./setup { Setup }
import ./tower { have_the_same_legs }

// Where each of a tower's legs stands.
type Site = List<Int>

// The sites of the setups whose highest platform is at one level.
type Row { level: Int, sites: List<Site> }

pub fn top_down(setups: [Setup]) -> List<Setup> {
  claim is_permutation(result, setups)
  claim every i in 1..result.size { result[i - 1].top_level() >= result[i].top_level() }

  rows = joined_up(rows_of(setups))
  across = setups.sorted_by(setup => {
    row = rows.first_where(each => each.level == setup.top_level()) else panic("it has a row")
    row.sites.find(setup.tower.legs()) else panic("its site is in its row")
  })

  across.sorted_by(setup => -setup.top_level())
}

// The highest row goes across the wall, and the next comes back, which keeps the moves short.
fn rows_of(setups: [Setup]) -> List<Row> {
  var rows = List<Row>()
  for level in Set.of(setups.map(setup => setup.top_level())).keys().sorted().reversed() {
    here = setups.filter(setup => setup.top_level() == level)
    var sites = Set.of(here.map(setup => setup.tower.legs())).keys().sorted()
    if rows.size % 2 == 1 { sites.reverse() }
    rows.push(Row { level, sites })
  }

  rows
}

// A move is saved wherever one row ends at the site where the next one starts.
fn joined_up(take rows: List<Row>) -> List<Row> {
  // A row may as well start anywhere, but for the one site that it's best to end at.
  var good_starts = List.filled(rows.size + 1, List<Site>())
  for i, row in reverse rows {
    good_ends = row.sites.filter(site => good_starts[i + 1].has(site))
    good_starts[i] = row.sites.filter(site => row.sites.size == 1 or good_ends != [site])
  }

  var standing: Site? = none
  for i, edit row in rows {
    end = copy row.sites.last_where(site => site != standing and good_starts[i + 1].has(site))
    row.sites = row.sites.sorted_by(site => (site != standing, site == end))
    standing = row.sites.last()
  }

  rows
}

// Rehanging platforms on legs that stay where they are isn't a move.
pub fn moves_in(order: [Setup]) -> Int {
  claim result == range_list(1, order.size)
    .count(i => not have_the_same_legs(order[i].tower, order[i - 1].tower))

  var moves = 0
  for i in 1..order.size {
    if not order[i].tower.stands_where(order[i - 1].tower) { moves += 1 }
  }

  moves
}
