// Draws the ducks on the map.
import browser
import ../rules/duck { Duck }
import ./duck_art { Pose }
import ./flock { Sprite }
import ./layout
import ./shapes { Pen, oval, stroke }

pub fn draw_flock(pen: Pen, sprites: [Sprite], chosen: [Duck], time: F64) {
  shapes.start_picture(pen, layout.width, layout.height)
  for sprite in sprites {
    if chosen.has(sprite.duck) { draw_halo(pen, sprite) }
    draw_sprite(pen, sprite, time)
  }
}

fn draw_sprite(pen: Pen, sprite: Sprite, time: F64) {
  Sprite { duck, position, size, facing, altitude, opacity } = sprite
  beat = time + F64(duck.id) * 0.37
  is_flying = altitude > 4.0
  pen.global_alpha = opacity
  oval(pen, position.moved(0.0, 2.0), 22.0 * size, 5.0 * size, "rgb(30 90 110 / 0.2)")
  if not is_flying {
    duck_art.ripple(pen, position, size, beat * 0.4 - (beat * 0.4).floor())
  }

  pose = Pose {
    position: position.moved(0.0, 0.8 * (2.0 * beat).sin() - altitude),
    size,
    facing,
    wing: if is_flying { 0.4 + 0.7 * (22.0 * beat).sin() } else { 0.0 },
  }

  duck_art.draw(pen, duck.routine, pose)
  pen.global_alpha = 1
}

// Marks a duck that the player has chosen.
fn draw_halo(pen: Pen, sprite: Sprite) {
  oval(pen, sprite.position, 32.0 * sprite.size, 11.0 * sprite.size, "rgb(255 240 170 / 0.85)")
  stroke(pen, "#e0a416", 2.5)
}
