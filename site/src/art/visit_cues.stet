// Stages a season's visits: where each visitor waits and lands, and how the residents make way.
import ../rules/encounter { Encounter }
import ../rules/place { Place }
import ../rules/ring { Ring }
import ./flock { Cue }
import ./layout { center }
import ./point { Point }
import ./resident_cues { adult_size }

// Visits that are acted out at the same time. A duck can't be in two ponds at once.
pub type Round { pub readonly visits: List<Encounter> }
  claim every later in 0..@visits.size {
    every earlier in 0..later { @visits[earlier].pair.first != @visits[later].pair.first }
  }

pub fn in_rounds(visits: [Encounter]) -> List<Round> {
  claim result.flat_map(round => round.visits) == visits

  var rounds = List<Round>(), together = List<Encounter>()
  for visit in visits {
    if together.any(other => other.pair.first == visit.pair.first) {
      rounds.push(Round { visits: together })
      together = []
    }

    together.push(visit)
  }

  rounds + [Round { visits: together }]
}

// While visitors come and go, residents keep to the middle of their pond and leave both ends free.
const huddle = [(-32.0, -16.0), (32.0, -16.0), (-66.0, 28.0), (66.0, 28.0), (0.0, 34.0)]

pub fn make_way(edit cues: List<Cue>, ponds: Ring, visits: [Encounter]) {
  busy = visits.flat_map(visit => [visit.from, visit.to])

  // The two ends may be swimming in each other's bays, so they make way together.
  is_lake_busy = busy.has(:west_end) or busy.has(:east_end)
  for pond in Place.all {
    if not (busy.has(pond) or (is_lake_busy and pond is :west_end | :east_end)) { continue }
    for edit cue in cues {
      (x, y) = huddle[ponds.ducks(pond).find(cue.duck) else continue]
      cue.position = center(pond).moved(x, y)
    }
  }
}

// Each end of a pond is kept for one neighbor. Two ponds exchange at most one visitor in a season,
// so no two ducks need the same spot.
fn guest_spot(pond: Place, neighbor: Place) -> Point {
  is_next_on_right = pond is :willow_pool | :home | :alder_tarn
  is_on_right = (neighbor == pond.next()) == is_next_on_right
  center(pond).moved(if is_on_right { 97.0 } else { -97.0 }, -15.0)
}

// A visitor that has since flown off to make room waits in its old pond for its turn.
pub fn keep_visitors(edit cues: List<Cue>, visits: [Encounter]) {
  for visit in visits {
    if cues.any(cue => cue.duck == visit.pair.first) { continue }
    cues.push(Cue {
      duck: visit.pair.first,
      position: guest_spot(visit.from, visit.to),
      size: adult_size,
    })
  }
}

pub fn landing(visit: Encounter) -> Point { guest_spot(visit.to, visit.from) }

pub fn send_visitors(edit cues: List<Cue>, round: Round) {
  // Every visitor is on the map, and only where it courts.
  claim every visit in round.visits {
    cues.any(cue => cue.duck == visit.pair.first) and every cue in cues {
      cue.duck != visit.pair.first or identical(cue.position, landing(visit))
    }
  }

  cues.retain(cue => not round.visits.any(visit => visit.pair.first == cue.duck))
  for visit in round.visits {
    cues.push(Cue { duck: visit.pair.first, position: landing(visit), size: adult_size })
  }
}
