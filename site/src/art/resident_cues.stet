// Where each duck swims in its own pond at a given time, in seconds.
import math { pi }
import ../rules/duck { Duck }
import ../rules/place { Place }
import ../rules/ring { Ring }
import ../rules/valley { Valley }
import ./flock { Cue }
import ./layout { center, strait }
import ./point { Point }

pub const adult_size = 1.12
const duckling_size = 0.56

// Each duck of a pond keeps near a spot of its own, so that none hides another.
const berths = [(-40.0, -16.0), (42.0, -16.0), (-72.0, 20.0), (72.0, 20.0), (0.0, 34.0)]

// The ducks of the two ends either keep to their own bays, or file past each other.
pub fn for_ponds(ponds: Ring, are_ends_passing: Bool, time: F64) -> List<Cue> {
  var cues = List<Cue>()
  for pond in Place.all {
    for rank, resident in ponds.ducks(pond) {
      is_passing = are_ends_passing and pond is :west_end | :east_end
      position = if is_passing {
        passing(pond, rank, time)
      } else {
        idling(pond, rank, resident, time)
      }

      cues.push(Cue { duck: resident, position, size: adult_size })
    }
  }

  cues
}

pub fn for_valley(game: Valley, are_ends_passing: Bool, time: F64) -> List<Cue> {
  var cues = for_ponds(game.ring, are_ends_passing, time)
  if game.nest is some(nest) {
    for rank, duckling in nest.ducklings {
      cues.push(Cue { duck: duckling, position: in_file(nest.to, rank, time), size: duckling_size })
    }
  }

  cues
}

fn idling(pond: Place, rank: Int, swimmer: Duck, time: F64) -> Point {
  (x, y) = berths[rank]
  phase = F64(swimmer.id) * 2.4
  center(pond).moved(x + 15.0 * (0.45 * time + phase).sin(), y + 4.0 * (0.3 * time + phase).cos())
}

// The two ends share their lake, and each has a lane of its own through the strait.
fn passing(end: Place, rank: Int, time: F64) -> Point {
  (phase, lane) = if end == :west_end { (pi, -12.0) } else { (0.0, 29.0) }
  strait.moved(125.0 * (0.3 * time + phase).cos() + 56.0 * F64(rank - 2), lane)
}

// Ducklings paddle in a row along the near shore, where no adult can hide them.
fn in_file(pond: Place, rank: Int, time: F64) -> Point {
  angle = pi / 2.0 + 0.3 * (0.5 * time).sin() - 0.3 * F64(rank - 2)
  center(pond).moved(100.0 * angle.cos(), 54.0 * angle.sin())
}
