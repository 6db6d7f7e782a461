// The map of the valley.
import browser
import ../art/cues
import ../art/flock { Sprite }
import ../art/flock_art
import ../art/layout
import ../art/scenery
import ../art/shapes
import ../game

var sprites = List<Sprite>()

pub view ValleyMap() {
  <div class="map">
    <canvas
      id="land"
      role="img"
      aria-label="Seven ponds in a ring around a mountain"
      on.mount={await paint_land(element)}
    ></canvas>
    <canvas id="ducks" aria-hidden="true" on.mount={await animate_ducks(element)}></canvas>
  </div>
}

// The land takes a while to paint, so it's only done again when it would look different.
fn paint_land(canvas: HTMLCanvasElement) {
  pen = canvas.get_context("2d") else return
  loop {
    painted = shapes.pixel_width(canvas)
    shapes.start_picture(pen, layout.width, layout.height)
    scenery.draw_ground(pen)
    scenery.draw_landmarks(pen)
    while painted == shapes.pixel_width(canvas) { _ = await Window.next_frame() }
  }
}

fn animate_ducks(canvas: HTMLCanvasElement) {
  pen = canvas.get_context("2d") else return
  var last_frame = await Window.next_frame()
  loop {
    now = await Window.next_frame()

    // For someone who wants less motion, the clock stands still and every journey is over at once.
    is_calm = Window.matches_media("(prefers-reduced-motion: reduce)")
    (time, seconds) = if is_calm {
      (0.0, 60.0)
    } else {
      (now / 1000.0, (now - last_frame) / 1000.0)
    }

    last_frame = now
    flock.advance(edit @sprites, cues.for_valley(game.current, time), seconds)
    shapes.start_picture(pen, layout.width, layout.height)
    for sprite in @sprites { flock_art.draw_sprite(pen, sprite, time) }
  }
}
