// The canvas that lies over the land, on which the ducks swim and fly.
import browser
import ../art/layout
import ../art/point { Point, at }
import ../art/shapes { Pen }
import ../rules/place { Place }

// Every journey across the map is over in this many seconds.
pub const long_enough = 60.0

// `draw` is called for each frame, with the time and how many seconds have gone by since the last.
// A click chooses the pond that it's in, unless `takes_click` has a use for it. Whatever a click
// does can also be done with the signposts and the list of ducks.
pub view DuckCanvas(
  draw: later nonblocking fn(Pen, F64, F64),
  takes_click: later nonblocking fn(Point) -> Bool,
  on.choose: Place,
) {
  fn animate(canvas: HTMLCanvasElement) {
    pen = canvas.get_context("2d") else return
    var last_time = await Window.next_frame() / 1000.0
    loop {
      time = await Window.next_frame() / 1000.0

      // For someone who wants less motion, the clock stands still and every journey is over at
      // once.
      if Window.matches_media("(prefers-reduced-motion: reduce)") {
        draw(pen, 0.0, long_enough)
      } else {
        draw(pen, time, time - last_time)
      }

      last_time = time
    }
  }

  fn click(event: PointerEvent) {
    scale = layout.width / event.width
    spot = at(event.x * scale, event.y * scale)
    if takes_click(spot) { return }
    if layout.pond_at(spot, margin: 12.0) is some(pond) { on.choose(pond) }
  }

  <canvas
    id="ducks"
    role="presentation"
    on.mount={await animate(element)}
    on.click={click(event)}
  ></canvas>
}
