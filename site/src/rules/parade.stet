// Picks the finale's row of ducks, in which each would pair with the one across the next link.
import ./duck { Duck, Temperament, will_pair }
import ./place { Place }
import ./ring { Ring }

// The ducks that stand for a pond on its two sides. They're one duck wherever that can be.
pub data Stop { west: Duck, east: Duck }

pub fn Stop.ducks(self) -> List<Duck> {
  if @west == @east { [@west] } else { [@west, @east] }
}

fn doubles(row: [Stop]) -> Int { row.count(stop => stop.west != stop.east) }

// Whether these are living ducks of the first so many ponds, who are willing across each link.
spec fn is_row(row: [Stop], count: Int, ponds: Ring, temperament: Temperament) -> Bool {
  row.size == count and count <= Place.all.size and every at, stop in row {
    ponds.ducks(Place.all[at]).has(stop.west)
      and ponds.ducks(Place.all[at]).has(stop.east)
      and (at == 0 or will_pair(row[at - 1].east, stop.west, temperament))
  }
}

// A stop for each pond, from west to east. There's no such row if the chain is broken.
pub fn parade(ponds: Ring, temperament: Temperament) -> List<Stop>? {
  claim if result is some(row) { is_row(row, 7, ponds, temperament) }

  // If there's any such row, it gives one, and no other has fewer ponds that show two ducks.
  claim every other: List<Stop> {
    not is_row(other, 7, ponds, temperament)
      or (result is some(row) and doubles(row) <= doubles(other))
  }

  best_rows(ponds, Place.all.size, temperament).min_by(row => doubles(row))
}

// Whether one of these rows ends with the same duck as another, and is at least as good.
spec fn is_matched(other: [Stop], rows: [List<Stop>]) -> Bool {
  any row in rows {
    row.last()?.east == other.last()?.east and doubles(row) <= doubles(other)
  }
}

// The best rows through this many ponds: one for each duck that could end such a row.
fn best_rows(ponds: Ring, count: Int, temperament: Temperament) -> List<List<Stop>> {
  proved require 0 <= count <= Place.all.size
  claim every row in result { is_row(row, count, ponds, temperament) }
  claim every other: List<Stop> {
    not is_row(other, count, ponds, temperament) or is_matched(other, result)
  }

  if count == 0 { return [[]] }
  earlier = best_rows(ponds, count - 1, temperament)
  youngest_first = ponds.ducks(Place.all[count - 1]).reversed()
  var rows = List<List<Stop>>()
  for done, east in youngest_first {
    invariant every row in rows { is_row(row, count, ponds, temperament) }
    invariant every other: List<Stop> {
      not is_row(other, count, ponds, temperament)
        or not youngest_first[..done].has(other[count - 1].east)
        or is_matched(other, rows)
    }

    best = best_row_to(east, youngest_first, earlier, temperament)

    // Any other row to this duck is one stop longer than a row that `earlier` can match.
    prove every other: List<Stop> {
      not is_row(other, count, ponds, temperament)
        or other[count - 1].east != east
        or (best is some(row) and row.last()?.east == east and doubles(row) <= doubles(other))
    } by {
      if is_row(other, count, ponds, temperament) {
        prove is_row(other[..count - 1], count - 1, ponds, temperament)
        prove is_matched(other[..count - 1], earlier)
        prove youngest_first.has(other[count - 1].west)
        prove doubles(other)
          == doubles(other[..count - 1])
            + if other[count - 1].west == other[count - 1].east { 0 } else { 1 }
      }
    }

    if best is some(row) { rows.push(row) }
  }

  rows
}

fn can_follow(row: [Stop], west: Duck, temperament: Temperament) -> Bool {
  row.last() is not some(stop) or will_pair(stop.east, west, temperament)
}

fn best_row_to(
  east: Duck,
  residents: [Duck],
  earlier: [List<Stop>],
  temperament: Temperament,
) -> List<Stop>? {
  claim if result is some(found) {
    any row in earlier {
      any west in residents {
        can_follow(row, west, temperament) and found == row + [Stop { west, east }]
      }
    }
  }

  claim every row in earlier {
    every west in residents {
      not can_follow(row, west, temperament)
        or (result is some(found)
          and doubles(found) <= doubles(row) + if west == east { 0 } else { 1 })
    }
  }

  var best: List<Stop>? = none
  for row in earlier {
    for west in residents {
      if not can_follow(row, west, temperament) { continue }
      longer = row + [Stop { west, east }]
      if best is not some(rival) or doubles(longer) < doubles(rival) { best = longer }
    }
  }

  best
}
