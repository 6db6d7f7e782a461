// Draws a heart and a cross, for the courtship's stage and for the answers on the map.
import browser
import ./point { Point }
import ./shapes { Pen, fill, line, oval }

pub fn heart(pen: Pen, center: Point, radius: F64) {
  oval(pen, center, radius, radius, "#fffdf6")
  pen.save()
  pen.translate(center.x, center.y)
  pen.scale(radius, radius)
  pen.begin_path()
  pen.move_to(0, 0.62)
  pen.bezier_curve_to(-1.15, -0.15, -0.35, -0.9, 0, -0.28)
  pen.bezier_curve_to(0.35, -0.9, 1.15, -0.15, 0, 0.62)
  fill(pen, "#ec5f86")
  pen.restore()
}

pub fn cross(pen: Pen, center: Point, radius: F64) {
  arm = 0.35 * radius
  oval(pen, center, radius, radius, "#bb2f2a")
  line(pen, [center.moved(-arm, -arm), center.moved(arm, arm)], "white", 0.2 * radius)
  line(pen, [center.moved(-arm, arm), center.moved(arm, -arm)], "white", 0.2 * radius)
}
