// Draws one duck. In its own coordinates it faces right, is about 50 long, and floats at (0, 0).
import browser
import math { pi }
import ../rules/routine { Move }
import ./plumage { color_of, tint }
import ./point { Point, at }
import ./shapes { Pen, fill, line, oval, stroke, trace_oval }

const ink = "#4a4038"

// `bob`, `whistle` and `wing` each go from 0, at rest, to 1, at the height of the move.
pub data Pose {
  position: Point,
  size: F64 = 1.0,
  // This is 1 to the right and -1 to the left, and in between while the duck turns.
  facing: F64 = 1.0,
  bob: F64 = 0.0,
  whistle: F64 = 0.0,
  wing: F64 = 0.0,
}

pub fn draw(pen: Pen, moves: [Move], pose: Pose) {
  pen.save()
  pen.translate(pose.position.x, pose.position.y)
  pen.scale(pose.size * pose.facing, pose.size)
  pen.rotate(0.22 * pose.bob - 0.16 * pose.whistle)
  body(pen, tint(moves).css())
  head(pen, tint(moves[..3]).css(), pose)
  wing(pen, moves, pose.wing)
  pen.restore()
}

fn body(pen: Pen, color: Str) {
  pen.begin_path()
  pen.move_to(-25, -18)
  pen.quadratic_curve_to(-17, -14, -10, -17)
  pen.bezier_curve_to(2, -21, 20, -18, 19, -6)
  pen.bezier_curve_to(18, 4, 4, 3, -4, 3)
  pen.bezier_curve_to(-19, 3, -24, -7, -25, -18)
  fill(pen, color)
  stroke(pen, ink, 1.1)
}

fn head(pen: Pen, color: Str, pose: Pose) {
  shoulder = at(11.0, -14.0)
  skull =
    at(13.0 + 9.0 * pose.bob - 2.0 * pose.whistle, -26.0 + 15.0 * pose.bob - 6.0 * pose.whistle)
  pen.line_cap = :butt
  line(pen, [shoulder, skull], ink, 10.2)
  oval(pen, skull, 9.1, 8.6, ink)
  pen.line_cap = :round
  line(pen, [shoulder, skull], color, 8.0)
  oval(pen, skull, 8.0, 7.5, color)

  pen.save()
  pen.translate(skull.x, skull.y)
  pen.rotate(0.7 * pose.bob - 0.7 * pose.whistle)
  bill(pen, 0.12 + 0.35 * pose.whistle)
  bill(pen, -0.15 * pose.whistle)
  oval(pen, at(2.6, -1.8), 2.3, 2.3, "#fffdf6")
  oval(pen, at(3.0, -1.8), 1.5, 1.5, "#2b2420")
  pen.restore()
}

fn bill(pen: Pen, angle: F64) {
  pen.save()
  pen.rotate(angle)
  trace_oval(pen, at(11.0, 1.0), 5.2, 1.9)
  fill(pen, "#f8b83c")
  stroke(pen, ink, 0.8)
  pen.restore()
}

// The wing has a bar for each move of the routine, from the shoulder to the tip.
fn wing(pen: Pen, moves: [Move], lift: F64) {
  pen.save()
  pen.translate(7, -10)
  pen.rotate(1.15 * lift)
  bars = pen.create_linear_gradient(0, 0, -24, 0)
  for index, move in moves {
    bars.add_color_stop(F64(index) / F64(moves.size), color_of(move).css())
    bars.add_color_stop(F64(index + 1) / F64(moves.size), color_of(move).css())
  }

  pen.begin_path()
  pen.move_to(0, 0)
  pen.bezier_curve_to(-2, -7, -14, -3, -25, -3)
  pen.bezier_curve_to(-19, 9, 1, 11, 0, 0)
  pen.fill_style = bars
  pen.fill()
  stroke(pen, ink, 0.9)
  pen.restore()
}

// A ring that spreads and fades on the water as `age` goes from 0 to 1.
pub fn ripple(pen: Pen, center: Point, size: F64, age: F64) {
  reach = size * (22.0 + 14.0 * age)
  trace_oval(pen, center, reach, reach * 0.27)
  stroke(pen, "rgb(255 255 255 / {(0.8 * (age * pi).sin()).to_fixed(2)})", 1.4)
}
