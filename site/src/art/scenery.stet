// The parts of the map that never change. Their seeds are fixed, so every repaint looks the same.
import browser
import math { tau }
import random { Rng }
import ../rules/place { Place }
import ./layout { center, height, pond_radius_x, pond_radius_y, strait, width }
import ./mountain
import ./point { Point, at }
import ./shapes { Pen, fill_fading, line, oval, polygon, trace_line }

// What lies under the trails.
pub fn draw_ground(pen: Pen) {
  var rng = random.new(3)
  pen.begin_path()
  pen.rect(0, 0, width, 130)
  fill_fading(pen, 0.0, "#bfe2ee", 90.0, "#fdf3d7")
  oval(pen, at(150.0, 42.0), 40.0, 40.0, "rgb(255 250 220 / 0.5)")
  oval(pen, at(150.0, 42.0), 24.0, 24.0, "#fffbe6")
  polygon(pen, hills(58.0, 17.0, 1.0), "#b3cfce")
  polygon(pen, hills(76.0, 12.0, 3.4), "#a3c7a4")
  trace_line(pen, hills(92.0, 6.0, 5.5))
  fill_fading(pen, 90.0, "#cfe19c", height, "#9cc673")
  for _ in 0..40 {
    oval(pen, anywhere(edit rng), 50.0 + 60.0 * rng.float(), 16.0, "rgb(90 150 70 / 0.07)")
  }

  for _ in 0..260 { tuft(pen, anywhere(edit rng)) }
  for count in 0..240 {
    oval(pen, anywhere(edit rng), 1.8, 1.6, if count % 3 == 0 { "#f4b6c6" } else { "#fffbe9" })
  }
}

// What lies over the trails.
pub fn draw_landmarks(pen: Pen) {
  var rng = random.new(8)
  draw_water(pen, 9.0, "#e6dcae")
  draw_water(pen, 1.0, "#86bfc6")
  draw_water(pen, -2.0, "#c2e9e8")
  draw_water(pen, -11.0, "#aee0e6")
  draw_water(pen, -26.0, "#a0d8e4")
  for pond in Place.all { draw_plants(pen, pond, edit rng) }
  mountain.draw(pen, edit rng)
  draw_woods(pen, edit rng)
}

// The outline of all the land below a rolling skyline.
fn hills(level: F64, rise: F64, phase: F64) -> List<Point> {
  skyline = List.filled_by(101, step => {
    x = F64(step) * width / 100.0
    at(x, level + rise * ((x / 95.0 + phase).sin() + 0.4 * (x / 41.0 + 2.0 * phase).sin()))
  })

  skyline + [at(width, height), at(0.0, height)]
}

fn anywhere(edit rng: Rng) -> Point {
  at(width * rng.float(), 122.0 + (height - 115.0) * rng.float())
}

fn tuft(pen: Pen, root: Point) {
  blades = [root.moved(-3.0, -4.0), root, root.moved(0.0, -6.0), root, root.moved(3.0, -4.0)]
  line(pen, blades, "rgb(70 125 60 / 0.3)", 1.1)
}

// Paints every pond in one color, out to `margin` beyond its shore.
fn draw_water(pen: Pen, margin: F64, color: Str) {
  oval(pen, strait, 130.0, 42.0 + margin, color)
  for pond in Place.all {
    polygon(pen, List.filled_by(72, step => shore(pond, F64(step) * tau / 72.0, margin)), color)
  }
}

fn shore(pond: Place, angle: F64, margin: F64) -> Point {
  phase = F64(Int(pond)) * 2.3
  wobble = 1.0 + 0.04 * (3.0 * angle + phase).sin() + 0.025 * (5.0 * angle - phase).sin()
  center(pond).moved(
    (pond_radius_x * wobble + margin) * angle.cos(),
    (pond_radius_y * wobble + margin) * angle.sin(),
  )
}

fn draw_plants(pen: Pen, pond: Place, edit rng: Rng) {
  for count in 0..if pond == :lily_mere { 16 } else { 3 } {
    pad = shore(pond, tau * rng.float(), -10.0 - 10.0 * rng.float())
    oval(pen, pad, 8.0, 3.8, "#6fb57c")
    if count % 3 == 0 { oval(pen, pad.moved(1.0, -2.0), 3.2, 2.6, "#fbd0df") }
  }

  // Reeds keep to the outer shore, where they won't be in the way of a trail.
  outward = if pond.side == :east { 0.0 } else { tau / 2.0 }
  (reeds, spread) = if pond == :reed_marsh { (44, 2.0) } else { (11, 0.8) }
  for _ in 0..reeds {
    root = shore(pond, outward + spread * (rng.float() - 0.5), 8.0 * rng.float() - 2.0)
    tip = root.moved(8.0 * rng.float() - 4.0, -16.0 - 12.0 * rng.float())
    line(pen, [root, tip], "#5b8f4a", 1.4)
    line(pen, [root.toward(tip, 0.72), root.toward(tip, 0.92)], "#86592f", 3.2)
  }
}

fn draw_woods(pen: Pen, edit rng: Rng) {
  var feet = List<Point>()
  for _ in 0..420 { feet.push(anywhere(edit rng)) }
  for foot in feet.filter(is_clear).sorted_by(foot => foot.y) {
    // Trees that are further off are smaller.
    tall = (24.0 + foot.y * 0.035) * (0.8 + 0.4 * rng.float())
    if rng.chance(0.6) { mountain.pine(pen, foot, tall) } else { broadleaf(pen, foot, tall) }
  }
}

// Whether a tree could stand here without hiding anything.
fn is_clear(foot: Point) -> Bool {
  crown = foot.moved(0.0, -20.0)
  crown.distance_to(at(500.0, 450.0)) > 335.0
    and layout.pond_at(crown, margin: 42.0) is none
    and Place.all.all(pond => crown.distance_to(layout.waypoint(pond)) > 70.0)
    and Place.all.all(pond => crown.distance_to(layout.signpost(pond)) > 55.0)
}

fn broadleaf(pen: Pen, foot: Point, tall: F64) {
  oval(pen, foot.moved(tall * 0.15, 0.0), tall * 0.36, tall * 0.1, "rgb(30 70 40 / 0.2)")
  line(pen, [foot, foot.moved(0.0, -tall * 0.4)], "#7a5a3b", tall * 0.09)
  oval(pen, foot.moved(0.0, -tall * 0.55), tall * 0.36, tall * 0.32, "#639f55")
  oval(pen, foot.moved(-tall * 0.08, -tall * 0.63), tall * 0.25, tall * 0.22, "#82b964")
}
