// Each season a few ducks fly to a neighboring pond, and court whoever they meet there.
import random { Rng }
import ./duck { Duck }
import ./place { Place, are_neighbors }
import ./ring { Pair, Ring }

const visits_a_season = 3

// The first duck of the pair is the visitor.
pub data Visit { from: Place, to: Place, pair: Pair }

// Of the two ponds, the one that the other is next to.
spec fn Visit.border(self) -> Place {
  if @from.next() == @to { @from } else { @to }
}

spec fn are_on_different_borders(visits: [Visit]) -> Bool {
  every later in 0..visits.size {
    every earlier in 0..later { visits[earlier].border() != visits[later].border() }
  }
}

// How many pairs of neighbors have ducks on both sides.
pub spec fn settled_borders(ponds: Ring) -> Int {
  Place.all.count(
    pond => not ponds.ducks(pond).is_empty() and not ponds.ducks(pond.next()).is_empty()
  )
}

// Two ponds exchange at most one visitor in a season. So a pond gains at most two visitors'
// ducklings, which can't crowd out a brood that has only just come.
pub fn plan(ponds: Ring, edit rng: Rng) -> List<Visit> {
  claim result.size == min(3, settled_borders(ponds))
  claim every visit in result {
    are_neighbors(visit.from, visit.to)
      and ponds.ducks(visit.from).has(visit.pair.first)
      and ponds.ducks(visit.to).has(visit.pair.second)
  }

  claim are_on_different_borders(result)
  claim every pond: Place { result.count(visit => visit.to == pond) <= 2 }

  var possible = List<Visit>()
  for at, pond in Place.all {
    invariant every visit in possible { Int(visit.border()) < at }
    invariant are_on_different_borders(possible)

    (from, to) = if rng.chance(0.5) { (pond, pond.next()) } else { (pond.next(), pond) }
    first = rng.choice(ponds.ducks(from)) else continue
    second = rng.choice(ponds.ducks(to)) else continue
    possible.push(Visit { from, to, pair: Pair { first, second } })
  }

  rng.sample(possible, visits_a_season)
}

// The two ducks who court when the visit's turn comes. One that was planned may have flown off by
// then, to make room for an earlier visitor's duckling. The eldest in its pond stands in for it.
pub fn Visit.couple(self, ponds: Ring) -> Pair {
  proved require not ponds.ducks(@from).is_empty() and not ponds.ducks(@to).is_empty()
  claim ponds.ducks(@from).has(result.first) and ponds.ducks(@to).has(result.second)
  claim if ponds.ducks(@from).has(@pair.first) { result.first == @pair.first }
  claim if ponds.ducks(@to).has(@pair.second) { result.second == @pair.second }

  Pair {
    first: or_eldest(@pair.first, ponds.ducks(@from)),
    second: or_eldest(@pair.second, ponds.ducks(@to)),
  }
}

fn or_eldest(planned: Duck, residents: [Duck]) -> Duck {
  if residents.has(planned) { planned } else { residents[0] }
}
