// Decides where on the map each duck should be at a given time, in seconds.
import ../rules/duck { Duck }
import ../rules/place { Place }
import ../rules/valley { Valley }
import ./flock { Cue }
import ./layout { center }
import ./point { Point }

const adult_size = 1.12

// Each duck of a pond keeps near a spot of its own, so that none hides another.
const berths = [(-40.0, -16.0), (42.0, -16.0), (-72.0, 20.0), (72.0, 20.0), (0.0, 34.0)]

pub fn for_valley(game: Valley, time: F64) -> List<Cue> {
  var cues = List<Cue>()
  for pond in Place.all {
    for rank, resident in game.ring.ducks(pond) {
      cues.push(Cue {
        duck: resident,
        position: idling(pond, rank, resident, time),
        size: adult_size,
      })
    }
  }

  cues
}

fn idling(pond: Place, rank: Int, swimmer: Duck, time: F64) -> Point {
  (x, y) = berths[rank]
  phase = F64(swimmer.id) * 2.4
  center(pond).moved(x + 15.0 * (0.45 * time + phase).sin(), y + 4.0 * (0.3 * time + phase).cos())
}
