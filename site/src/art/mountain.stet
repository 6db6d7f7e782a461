// The mountain in the middle of the map, which is lit from the left, and the pines at its foot.
import browser
import math { pi }
import random { Rng }
import ./point { Point, at }
import ./shapes { Pen, fill_fading, line, oval, polygon, trace_line }

pub fn draw(pen: Pen, edit rng: Rng) {
  oval(pen, at(506.0, 490.0), 205.0, 92.0, "#8fb868")
  oval(pen, at(512.0, 494.0), 184.0, 72.0, "#7ca85f")
  peak(pen, at(402.0, 338.0), 108.0, 165.0)
  peak(pen, at(600.0, 318.0), 112.0, 185.0)
  peak(pen, at(496.0, 250.0), 172.0, 275.0)

  var pines = List<Point>()
  for _ in 0..85 {
    angle = (rng.float() * 1.1 - 0.05) * pi
    reach = 0.72 + 0.28 * rng.float()
    pines.push(at(500.0 + 200.0 * reach * angle.cos(), 494.0 + 92.0 * reach * angle.sin()))
  }

  for foot in pines.sorted_by(foot => foot.y) { pine(pen, foot, 24.0 + 16.0 * rng.float()) }
}

// These outlines have the summit at (0, 0), and reach about 1 to each side and 1 down.
const sunny_face = [
  (0.0, 0.0), (-0.17, 0.15), (-0.24, 0.3), (-0.4, 0.41), (-0.55, 0.66), (-0.72, 0.76), (-1.0, 0.97),
  (-0.5, 1.08), (0.3, 1.1), (0.3, 0.5),
]

const shady_face = [
  (0.0, 0.0), (0.15, 0.11), (0.3, 0.32), (0.42, 0.39), (0.6, 0.66), (1.0, 0.97), (0.6, 1.07),
  (0.2, 1.1), (0.02, 0.78), (0.14, 0.56), (-0.02, 0.36), (0.05, 0.18),
]

const sunny_snow = [
  (0.0, 0.0), (-0.17, 0.15), (-0.24, 0.3), (-0.33, 0.362), (-0.2, 0.33), (-0.18, 0.42),
  (-0.09, 0.3), (-0.02, 0.36), (0.05, 0.18),
]

const shady_snow = [
  (0.0, 0.0), (0.15, 0.11), (0.3, 0.32), (0.21, 0.28), (0.2, 0.41), (0.1, 0.31), (-0.02, 0.36),
  (0.05, 0.18),
]

const gully = [(-0.2, 0.48), (-0.34, 0.7), (-0.52, 0.93), (-0.26, 0.76)]
const ridge = [(0.3, 0.46), (0.36, 0.7), (0.58, 0.92), (0.44, 0.66)]

fn peak(pen: Pen, summit: Point, half_width: F64, tall: F64) {
  pen.save()
  pen.translate(summit.x, summit.y)
  pen.scale(half_width, tall)
  trace_line(pen, points(sunny_face))
  fill_fading(pen, 0.55, "#bdb3b4", 1.08, "#8ab067")
  trace_line(pen, points(shady_face))
  fill_fading(pen, 0.55, "#7d7c99", 1.08, "#64925a")
  polygon(pen, points(gully), "rgb(80 75 115 / 0.2)")
  polygon(pen, points(ridge), "rgb(255 255 255 / 0.14)")
  polygon(pen, points(sunny_snow), "#fffdf8")
  polygon(pen, points(shady_snow), "#d3dbef")
  pen.restore()
}

fn points(outline: [(F64, F64)]) -> List<Point> { outline.map(((x, y)) => at(x, y)) }

pub fn pine(pen: Pen, foot: Point, tall: F64) {
  oval(pen, foot.moved(tall * 0.15, 0.0), tall * 0.32, tall * 0.09, "rgb(30 70 40 / 0.2)")
  line(pen, [foot, foot.moved(0.0, -tall * 0.3)], "#6b4f35", tall * 0.08)
  for tier in [0.0, 1.0, 2.0] {
    base = foot.moved(0.0, -tall * (0.14 + 0.22 * tier))
    tip = base.moved(0.0, -tall * 0.44)
    spread = tall * (0.3 - 0.06 * tier)
    polygon(pen, [tip, base.moved(-spread, 0.0), base.moved(spread, 0.0)], "#47865a")
    polygon(pen, [tip, base, base.moved(spread, 0.0)], "#336b4d")
  }
}
