// A visitor's answer is the heart or cross that shows by it, to say whether it was welcome.
import browser
import ../rules/encounter { Encounter }
import ../rules/place { Place }
import ./flock { Sprite }
import ./layout { center }
import ./marks
import ./point { Point }
import ./shapes { Pen }
import ./visit_cues { landing }

pub const answer_radius = 14.0

// How far a visitor's answer is toward the shore from it, and how far up. It's overhead
// unless a signpost or a badge is, as they are on a narrow map, where they take up far more of it.
table answer_offset(to: Place, from: Place) -> (F64, F64) {
  :home                       | _                           => (45.0, 30.0)
  :willow_pool or :alder_tarn | _                           => (45.0, 16.0)
  :reed_marsh or :lily_mere   | :willow_pool or :alder_tarn => (28.0, 56.0)
  :west_end or :east_end      | :reed_marsh or :lily_mere   => (45.0, 16.0)
  _                           | _                           => (0.0, 56.0)
}

// Where the answer goes, for a visitor that has landed.
pub fn answer_spot(visit: Encounter) -> Point {
  (out, up) = answer_offset(visit.to, visit.from)
  spot = landing(visit)
  spot.moved(if spot.x > center(visit.to).x { out } else { -out }, -up)
}

// Draws nothing until the visitor has reached the pond.
pub fn draw_answer(pen: Pen, visit: Encounter, sprites: [Sprite]) {
  visitor = sprites.first_where(sprite => sprite.duck == visit.pair.first) else return
  if layout.pond_at(visitor.position) != visit.to { return }
  spot = answer_spot(visit)
  if visit.is_refusal() {
    marks.cross(pen, spot, answer_radius)
  } else {
    marks.heart(pen, spot, answer_radius)
  }
}
