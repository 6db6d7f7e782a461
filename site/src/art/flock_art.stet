// Draws the parts of the map that move.
import browser
import ../rules/encounter { Encounter }
import ./cues { answer_radius, answer_spot }
import ./duck_art { Pose }
import ./flock { Sprite }
import ./layout
import ./marks
import ./shapes { Pen, oval, stroke }

pub fn draw_sprite(pen: Pen, sprite: Sprite, time: F64) {
  Sprite { duck, position, size, facing, altitude, opacity } = sprite
  beat = time + F64(duck.id) * 0.37
  is_flying = altitude > 4.0
  pen.global_alpha = opacity
  oval(pen, position.moved(0.0, 2.0), 22.0 * size, 5.0 * size, "rgb(30 90 110 / 0.2)")
  if not is_flying {
    duck_art.ripple(pen, position, size, beat * 0.4 - (beat * 0.4).floor())
  }

  pose = Pose {
    position: position.moved(0.0, 0.8 * (2.0 * beat).sin() - altitude),
    size,
    facing,
    wing: if is_flying { 0.4 + 0.7 * (22.0 * beat).sin() } else { 0.0 },
  }

  duck_art.draw(pen, duck.routine, pose)
  pen.global_alpha = 1
}

// Marks a duck that the player has chosen.
pub fn draw_halo(pen: Pen, sprite: Sprite) {
  oval(pen, sprite.position, 32.0 * sprite.size, 11.0 * sprite.size, "rgb(255 240 170 / 0.85)")
  stroke(pen, "#e0a416", 2.5)
}

// Shows over a visitor whether it was welcome.
pub fn draw_answer(pen: Pen, visit: Encounter, sprites: [Sprite]) {
  visitor = sprites.first_where(sprite => sprite.duck == visit.pair.first) else return
  if layout.pond_at(visitor.position) != visit.to { return }
  spot = answer_spot(visit)
  if visit.is_refusal() {
    marks.cross(pen, spot, answer_radius)
  } else {
    marks.heart(pen, spot, answer_radius)
  }
}
