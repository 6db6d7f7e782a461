// The few strokes that all the pictures are made of.
import browser
import math { tau }
import ./point { Point }

pub type Pen = CanvasRenderingContext2D

// How many of the screen's own pixels a canvas spans.
pub fn pixel_width(canvas: HTMLCanvasElement) -> Int {
  (F64(canvas.client_width) * window.device_pixel_ratio).to_int_clamped(1, 4000)
}

// Wipes a canvas, and scales its pen so that a picture of this size fills it sharply.
pub fn start_picture(pen: Pen, width: F64, height: F64) {
  canvas = pen.canvas
  pixels = pixel_width(canvas)
  scale = F64(pixels) / width
  pixels_down = (height * scale).to_int_clamped(1, 4000)
  if canvas.width != pixels or canvas.height != pixels_down {
    canvas.width = pixels
    canvas.height = pixels_down
  }

  pen.set_transform(scale, 0, 0, scale, 0, 0)
  pen.clear_rect(0, 0, width, height)
  pen.line_cap = :round
  pen.line_join = :round
}

// Paints a still picture, and paints it again each time that the browser resets its graphics, since
// that wipes the canvas.
pub fn keep_painted(canvas: HTMLCanvasElement, paint: fn(Pen)) {
  pen = canvas.get_context("2d") else return
  loop {
    paint(pen)
    _ = await canvas.next_contextrestored()
  }
}

pub fn fill(pen: Pen, color: Str) {
  pen.fill_style = color
  pen.fill()
}

pub fn stroke(pen: Pen, color: Str, thickness: F64) {
  pen.stroke_style = color
  pen.line_width = thickness
  pen.stroke()
}

// Fills the current path with a color that changes from top to bottom.
pub fn fill_fading(pen: Pen, top: F64, top_color: Str, bottom: F64, bottom_color: Str) {
  gradient = pen.create_linear_gradient(0, top, 0, bottom)
  gradient.add_color_stop(0, top_color)
  gradient.add_color_stop(1, bottom_color)
  pen.fill_style = gradient
  pen.fill()
}

pub fn trace_oval(pen: Pen, center: Point, radius_x: F64, radius_y: F64) {
  pen.begin_path()
  pen.ellipse(center.x, center.y, radius_x, radius_y, 0, 0, tau)
}

pub fn oval(pen: Pen, center: Point, radius_x: F64, radius_y: F64, color: Str) {
  trace_oval(pen, center, radius_x, radius_y)
  fill(pen, color)
}

pub fn trace_line(pen: Pen, points: [Point]) {
  pen.begin_path()
  for corner in points { pen.line_to(corner.x, corner.y) }
}

pub fn polygon(pen: Pen, corners: [Point], color: Str) {
  trace_line(pen, corners)
  fill(pen, color)
}

pub fn line(pen: Pen, points: [Point], color: Str, thickness: F64) {
  trace_line(pen, points)
  stroke(pen, color, thickness)
}
