// Moves the ducks about the map. It's only for show: it follows the game, and never changes it.
import ../rules/duck { Duck }
import ./point { Point }

const flying_speed = 230.0

// Where a duck ought to be just now, and how large.
pub data Cue { duck: Duck, position: Point, size: F64 }

pub data Sprite {
  duck: Duck,
  position: Point,
  size: F64,
  facing: F64 = 1.0,
  altitude: F64 = 0.0,
  opacity: F64 = 1.0,
}

// Brings the sprites closer to their cues. A new duck grows in place, and one with no cue flies
// off.
pub fn advance(edit sprites: List<Sprite>, cues: [Cue], seconds: F64) {
  for cue in cues {
    if sprites.any(sprite => sprite.duck == cue.duck) { continue }
    sprites.push(Sprite { duck: cue.duck, position: cue.position, size: 0.3 })
  }

  for edit sprite in sprites {
    match cues.first_where(cue => cue.duck == sprite.duck) {
      some(cue) => sprite.follow(cue, seconds)
      none => sprite.leave(seconds)
    }
  }

  sprites.retain(sprite => sprite.opacity > 0.0)

  // Those in front come last, so that they're drawn on top.
  sprites.sort_by(sprite => sprite.position.y)
}

fn Sprite.follow(edit self, cue: Cue, seconds: F64) {
  gap = @position.distance_to(cue.position)
  sideways = cue.position.x - @position.x
  is_rightward = if sideways.abs() > 0.2 { sideways > 0.0 } else { @facing >= 0.0 }
  @facing = ease(@facing, if is_rightward { 1.0 } else { -1.0 }, 14.0 * seconds)
  @altitude = ease(@altitude, if gap > 80.0 { 34.0 } else { 0.0 }, 5.0 * seconds)
  @size = ease(@size, cue.size, 1.6 * seconds)
  @opacity = 1.0
  share = min(3.0, flying_speed / max(gap, 1.0)) * seconds
  @position = @position.toward(cue.position, min(share, 1.0))
}

fn Sprite.leave(edit self, seconds: F64) {
  @facing = if @facing >= 0.0 { 1.0 } else { -1.0 }
  @position = @position.moved(@facing * 110.0 * seconds, 0.0)
  @altitude += 70.0 * seconds
  @opacity -= 0.7 * seconds
}

fn ease(value: F64, goal: F64, share: F64) -> F64 { value + (goal - value) * min(share, 1.0) }

// The frontmost duck that's drawn at a point.
pub fn duck_at(sprites: [Sprite], spot: Point) -> Duck? {
  sprites.last_where(sprite => {
    middle = sprite.position.moved(0.0, -14.0 * sprite.size - sprite.altitude)
    middle.distance_to(spot) < 27.0 * sprite.size
  })?.duck
}
