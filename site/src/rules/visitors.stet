// Each season a few ducks fly to a neighboring pond, and court whoever they meet there.
import random { Rng }
import ./duck { Duck }
import ./place { Place }
import ./ring { Pair, Ring }

const visits_a_season = 3

// The first duck of the pair is the visitor.
pub data Visit { from: Place, to: Place, pair: Pair }

// Two ponds exchange at most one visitor in a season. So a pond gains at most two visitors'
// ducklings, which can't crowd out a brood that has only just come.
pub fn plan(ponds: Ring, edit rng: Rng) -> List<Visit> {
  var possible = List<Visit>()
  for pond in Place.all {
    (from, to) = if rng.chance(0.5) { (pond, pond.next()) } else { (pond.next(), pond) }
    first = rng.choice(ponds.ducks(from)) else continue
    second = rng.choice(ponds.ducks(to)) else continue
    possible.push(Visit { from, to, pair: Pair { first, second } })
  }

  rng.sample(possible, visits_a_season)
}

// The two ducks who court when the visit's turn comes. One that was planned may have flown off by
// then, to make room for an earlier visitor's duckling. The eldest in its pond stands in for it.
pub fn Visit.couple(self, ponds: Ring) -> Pair {
  Pair {
    first: or_eldest(@pair.first, ponds.ducks(@from)),
    second: or_eldest(@pair.second, ponds.ducks(@to)),
  }
}

fn or_eldest(planned: Duck, residents: [Duck]) -> Duck {
  if residents.has(planned) { planned } else { residents[0] }
}
