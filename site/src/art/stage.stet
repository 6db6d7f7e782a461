// Draws a courtship. Two ducks dance face to face, a beat at a time, and then meet or part.
import browser
import math { pi }
import ../rules/comparison { Beat }
import ../rules/ring { Pair }
import ../rules/routine { Move }
import ./duck_art { Pose }
import ./marks
import ./plumage { color_of }
import ./point { Point, at }
import ./shapes { Pen, fill_fading, line, oval }

const width = 400.0
const height = 128.0
const waterline = 104.0
const duck_size = 1.8

// The ending takes as long as this many beats.
pub const ending_beats = 3.0

// `time` is how many beats have gone by.
pub fn draw(pen: Pen, pair: Pair, beats: [Beat], is_willing: Bool, time: F64) {
  shapes.start_picture(pen, width, height)
  backdrop(pen)
  match beats.get(time.floor().to_int_clamped(0, beats.size)) {
    some(beat) => dance(pen, pair, beat, time - time.floor())
    none => ending(pen, pair, is_willing, min((time - F64(beats.size)) / ending_beats, 1.0))
  }
}

fn backdrop(pen: Pen) {
  pen.begin_path()
  pen.rect(0, 0, width, height)
  fill_fading(pen, 0.0, "#d5ecef", 60.0, "#fdf3d7")
  oval(pen, at(60.0, 72.0), 150.0, 34.0, "#bcd6a8")
  oval(pen, at(340.0, 74.0), 170.0, 30.0, "#a9cd8c")
  pen.begin_path()
  pen.rect(0, 68, width, height)
  fill_fading(pen, 68.0, "#c2e9e8", height, "#93d0df")
  for x in [8.0, 15.0, 24.0, 31.0, 371.0, 381.0, 390.0] {
    (root, tip) = (at(x, 80.0), at(x + 5.0 * x.sin(), 34.0 + 9.0 * x.cos()))
    line(pen, [root, tip], "#6f9f5c", 1.5)
    line(pen, [root.toward(tip, 0.72), root.toward(tip, 0.92)], "#96693f", 4.0)
  }
}

fn dance(pen: Pen, pair: Pair, beat: Beat, progress: F64) {
  perform(pen, pair.first.routine, beat.first(), 1.0, progress)
  perform(pen, pair.second.routine, beat.second(), -1.0, progress)
  if beat.is_difference() { marks.cross(pen, at(width / 2.0, 30.0), 15.0) }
}

// A duck with no move on this beat just waits.
fn perform(pen: Pen, moves: [Move], move: Move?, facing: F64, progress: F64) {
  position = at(width / 2.0 - 88.0 * facing, waterline)
  swing = (progress * pi).sin()
  var pose = Pose { position, size: duck_size, facing }
  match move {
    some(:bob) => pose.bob = swing
    some(:whistle) => pose.whistle = swing
    some(:splash) => pose.wing = (progress * 2.0 * pi).sin().abs()
    none => {}
  }

  duck_art.ripple(pen, position, duck_size, progress)
  duck_art.draw(pen, moves, pose)
  if move == :whistle {
    note(pen, position.moved(facing * (54.0 + 10.0 * progress), -56.0 - 18.0 * progress))
  }

  if move == :splash { spray(pen, position, progress) }

  pen.font = "italic 600 15px Georgia, serif"
  pen.text_align = :center
  pen.fill_style = "#43392c"
  pen.fill_text(move?.name else "…", position.x, 21)
}

fn note(pen: Pen, head: Point) {
  color = color_of(:whistle).css()
  oval(pen, head, 4.5, 3.5, color)
  line(pen, [head.moved(3.6, 0.0), head.moved(3.6, -15.0), head.moved(9.0, -11.0)], color, 2.0)
}

fn spray(pen: Pen, center: Point, progress: F64) {
  for aim in [-1.0, -0.75, -0.45, 0.45, 0.75, 1.0] {
    rise = (progress * pi).sin() * (62.0 - 38.0 * aim.abs())
    oval(
      pen,
      center.moved(aim * (36.0 + 36.0 * progress), -rise),
      2.6,
      3.4,
      color_of(:splash).css(),
    )
  }
}

// A willing pair meet bill to bill. Strangers swim straight past each other.
fn ending(pen: Pen, pair: Pair, is_willing: Bool, progress: F64) {
  eased = (1.0 - (progress * pi).cos()) / 2.0
  (travel, swerve) = if is_willing { (35.0, 0.0) } else { (170.0, 13.0 * min(3.0 * progress, 1.0)) }
  for (swimmer, facing) in [(pair.second, -1.0), (pair.first, 1.0)] {
    position = at(width / 2.0 + (travel * eased - 88.0) * facing, waterline + swerve * facing)
    duck_art.ripple(pen, position, duck_size, 0.5 * progress)
    duck_art.draw(pen, swimmer.routine, Pose { position, size: duck_size, facing })
  }

  mark = at(width / 2.0, 26.0)
  if is_willing {
    marks.heart(pen, mark, 16.0 * eased)
  } else {
    marks.cross(pen, mark, 16.0 * eased)
  }
}
