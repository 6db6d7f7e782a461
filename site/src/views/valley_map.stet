// The map of the valley.
import browser
import ../art/layout
import ../art/scenery
import ../art/shapes

pub view ValleyMap() {
  <div class="map">
    <canvas
      id="land"
      role="img"
      aria-label="Seven ponds in a ring around a mountain"
      on.mount={await paint_land(element)}
    ></canvas>
  </div>
}

// The land takes a while to paint, so it's only done again when it would look different.
fn paint_land(canvas: HTMLCanvasElement) {
  pen = canvas.get_context("2d") else return
  loop {
    painted = shapes.pixel_width(canvas)
    shapes.start_picture(pen, layout.width, layout.height)
    scenery.draw_ground(pen)
    scenery.draw_landmarks(pen)
    while painted == shapes.pixel_width(canvas) { _ = await Window.next_frame() }
  }
}
