// Decides where on the map each duck should be at a given time, in seconds.
import math { pi }
import ../rules/duck { Duck }
import ../rules/encounter { Encounter }
import ../rules/place { Place }
import ../rules/ring { Ring }
import ../rules/valley { Valley }
import ./flock { Cue }
import ./layout { center, strait }
import ./point { Point }

const adult_size = 1.12
const duckling_size = 0.56

// Each duck of a pond keeps near a spot of its own, so that none hides another.
const berths = [(-40.0, -16.0), (42.0, -16.0), (-72.0, 20.0), (72.0, 20.0), (0.0, 34.0)]

pub fn for_ponds(ponds: Ring, is_complete: Bool, time: F64) -> List<Cue> {
  var cues = List<Cue>()
  for pond in Place.all {
    for rank, resident in ponds.ducks(pond) {
      is_passing = is_complete and pond is :west_end | :east_end
      position = if is_passing {
        passing(pond, rank, time)
      } else {
        idling(pond, rank, resident, time)
      }

      cues.push(Cue { duck: resident, position, size: adult_size })
    }
  }

  cues
}

pub fn for_valley(game: Valley, is_complete: Bool, time: F64) -> List<Cue> {
  var cues = for_ponds(game.ring, is_complete, time)
  if game.nest is some(nest) {
    for rank, duckling in nest.ducklings {
      cues.push(Cue { duck: duckling, position: in_file(nest.to, rank, time), size: duckling_size })
    }
  }

  cues
}

fn idling(pond: Place, rank: Int, swimmer: Duck, time: F64) -> Point {
  (x, y) = berths[rank]
  phase = F64(swimmer.id) * 2.4
  center(pond).moved(x + 15.0 * (0.45 * time + phase).sin(), y + 4.0 * (0.3 * time + phase).cos())
}

// Once the ring is complete, the two ends share their lake, and file past each other in the strait.
fn passing(end: Place, rank: Int, time: F64) -> Point {
  (phase, lane) = if end == :west_end { (pi, -12.0) } else { (0.0, 29.0) }
  strait.moved(125.0 * (0.3 * time + phase).cos() + 56.0 * F64(rank - 2), lane)
}

// Ducklings paddle in a row along the near shore, where no adult can hide them.
fn in_file(pond: Place, rank: Int, time: F64) -> Point {
  angle = pi / 2.0 + 0.3 * (0.5 * time).sin() - 0.3 * F64(rank - 2)
  center(pond).moved(100.0 * angle.cos(), 54.0 * angle.sin())
}

// Visits that are acted out at the same time. A duck can't be in two ponds at once.
pub type Round { pub readonly visits: List<Encounter> }
  claim every later in 0..@visits.size {
    every earlier in 0..later { @visits[earlier].pair.first != @visits[later].pair.first }
  }

pub fn in_rounds(visits: [Encounter]) -> List<Round> {
  claim result.flat_map(round => round.visits) == visits

  var rounds = List<Round>(), together = List<Encounter>()
  for visit in visits {
    if together.any(other => other.pair.first == visit.pair.first) {
      rounds.push(Round { visits: together })
      together = []
    }

    together.push(visit)
  }

  rounds + [Round { visits: together }]
}

// While visitors come and go, residents keep to the middle of their pond and leave both ends free.
const huddle = [(-32.0, -16.0), (32.0, -16.0), (-66.0, 28.0), (66.0, 28.0), (0.0, 34.0)]

pub fn make_way(edit cues: List<Cue>, ponds: Ring, visits: [Encounter]) {
  busy = visits.flat_map(visit => [visit.from, visit.to])

  // The two ends may be swimming in each other's bays, so they make way together.
  is_lake_busy = busy.has(:west_end) or busy.has(:east_end)
  for pond in Place.all {
    if not (busy.has(pond) or (is_lake_busy and pond is :west_end | :east_end)) { continue }
    for edit cue in cues {
      (x, y) = huddle[ponds.ducks(pond).find(cue.duck) else continue]
      cue.position = center(pond).moved(x, y)
    }
  }
}

// Each end of a pond is kept for one neighbor. Two ponds exchange at most one visitor in a season,
// so no two ducks need the same spot.
fn guest_spot(pond: Place, neighbor: Place) -> Point {
  is_next_on_right = pond is :willow_pool | :home | :alder_tarn
  is_on_right = (neighbor == pond.next()) == is_next_on_right
  center(pond).moved(if is_on_right { 97.0 } else { -97.0 }, -15.0)
}

// A visitor that has since flown off to make room waits in its old pond for its turn.
pub fn keep_visitors(edit cues: List<Cue>, visits: [Encounter]) {
  for visit in visits {
    if cues.any(cue => cue.duck == visit.pair.first) { continue }
    cues.push(Cue {
      duck: visit.pair.first,
      position: guest_spot(visit.from, visit.to),
      size: adult_size,
    })
  }
}

fn landing(visit: Encounter) -> Point { guest_spot(visit.to, visit.from) }

pub const answer_radius = 14.0

// How far a visitor's heart or cross is toward the shore from it, and how far up. It's overhead
// unless a signpost or a badge is, as they are on a narrow map, where they take up far more of it.
table answer_offset(to: Place, from: Place) -> (F64, F64) {
  :home                       | _                           => (45.0, 30.0)
  :willow_pool or :alder_tarn | _                           => (45.0, 16.0)
  :reed_marsh or :lily_mere   | :willow_pool or :alder_tarn => (28.0, 56.0)
  :west_end or :east_end      | :reed_marsh or :lily_mere   => (45.0, 16.0)
  _                           | _                           => (0.0, 56.0)
}

// Where the heart or cross goes, for a visitor that has landed.
pub fn answer_spot(visit: Encounter) -> Point {
  (out, up) = answer_offset(visit.to, visit.from)
  spot = landing(visit)
  spot.moved(if spot.x > center(visit.to).x { out } else { -out }, -up)
}

pub fn send_visitors(edit cues: List<Cue>, round: Round) {
  // Every visitor is on the map, and only where it courts.
  claim every visit in round.visits {
    cues.any(cue => cue.duck == visit.pair.first) and every cue in cues {
      cue.duck != visit.pair.first or identical(cue.position, landing(visit))
    }
  }

  cues.retain(cue => not round.visits.any(visit => visit.pair.first == cue.duck))
  for visit in round.visits {
    cues.push(Cue { duck: visit.pair.first, position: landing(visit), size: adult_size })
  }
}
