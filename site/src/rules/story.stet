// What a season changed, and how far apart it left the two ends of the chain.
import ./duck { Duck, Temperament }
import ./place { Place }
import ./ring { LinkChange, Pair, Ring, closest_pair, hold_willing_pair, is_closest }

// The closest two ducks of the outermost settled ponds.
pub data Gap { west: Place, east: Place, pair: Pair }

pub fn gap_of(ponds: Ring) -> Gap? {
  claim (result is none) == (Place.all.count(pond => not ponds.ducks(pond).is_empty()) < 2)
  claim if result is some(gap) {
    ponds.ducks(gap.west).has(gap.pair.first)
      and ponds.ducks(gap.east).has(gap.pair.second)
      and is_closest(gap.pair, ponds.ducks(gap.west), ponds.ducks(gap.east))
      and every pond: Place {
        ponds.ducks(pond).is_empty() or Int(gap.west) <= Int(pond) <= Int(gap.east)
      }
  }

  settled = ponds.settled()
  (west, east) = (try settled.first(), try settled.last())
  if west == east { return none }
  Gap { west, east, pair: try closest_pair(ponds.ducks(west), ponds.ducks(east)) }
}

// The positions `from..until` of some seasons in a row that ended with the same temperament.
pub data Stretch { from: Int, until: Int, temperament: Temperament }

pub fn stretches_of(temperaments: [Temperament]) -> List<Stretch> {
  var stretches = List<Stretch>(), from = 0
  for at, temperament in temperaments {
    if temperaments.get(at + 1) == temperament { continue }
    stretches.push(Stretch { from, until: at + 1, temperament })
    from = at + 1
  }

  stretches
}

pub fn flown_off(before: Ring, after: Ring, pond: Place) -> List<Duck> {
  before.ducks(pond).filter(resident => not after.ducks(pond).has(resident))
}

// What became of the link from a pond to the next one. Each time has its own temperament.
pub fn link_change(
  before: Ring,
  after: Ring,
  pond: Place,
  was: Temperament,
  now: Temperament,
) -> LinkChange? {
  spec held = hold_willing_pair(before.ducks(pond), before.ducks(pond.next()), was)
  spec holds = hold_willing_pair(after.ducks(pond), after.ducks(pond.next()), now)
  claim (result == :made) == (holds and not held) and (result == :broken) == (held and not holds)

  before.link(pond, was).change_to(after.link(pond, now))
}
