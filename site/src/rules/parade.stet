// Picks the finale's row of ducks, in which each would pair with the one across the next link.
import ./duck { Duck, Temperament, will_pair }
import ./place { Place }
import ./ring { Ring }

// The ducks that stand for a pond on its two sides. They're one duck wherever that can be.
pub data Stop { west: Duck, east: Duck }

pub fn Stop.ducks(self) -> List<Duck> {
  if @west == @east { [@west] } else { [@west, @east] }
}

fn doubles(row: [Stop]) -> Int { row.count(stop => stop.west != stop.east) }

// A stop for each pond, from west to east. There's no such row if the chain is broken.
pub fn parade(ponds: Ring, temperament: Temperament) -> List<Stop>? {
  best_rows(ponds, Place.all.size, temperament).min_by(row => doubles(row))
}

// The best rows through this many ponds: one for each duck that could end such a row.
fn best_rows(ponds: Ring, count: Int, temperament: Temperament) -> List<List<Stop>> {
  if count == 0 { return [[]] }
  earlier = best_rows(ponds, count - 1, temperament)
  youngest_first = ponds.ducks(Place.all[count - 1]).reversed()
  youngest_first.filter_map(east => best_row_to(east, youngest_first, earlier, temperament))
}

fn best_row_to(
  east: Duck,
  residents: [Duck],
  earlier: [List<Stop>],
  temperament: Temperament,
) -> List<Stop>? {
  var best: List<Stop>? = none
  for row in earlier {
    for west in residents {
      if row.last() is some(stop) and not will_pair(stop.east, west, temperament) { continue }
      longer = row + [Stop { west, east }]
      if best is not some(rival) or doubles(longer) < doubles(rival) { best = longer }
    }
  }

  best
}
