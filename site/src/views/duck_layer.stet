// The canvas that lies over the land, on which the ducks swim and fly.
import browser
import ../art/cues { Round }
import ../art/flock { Sprite }
import ../art/flock_art
import ../art/layout
import ../art/point { at }
import ../art/shapes { Pen }
import ../game
import ../rules/duck { Duck }
import ../rules/place { Place }

// A season's visits are decided as it ends, and then each round of them is acted out in stages.
type Visiting = waiting | flying(Round) | courting(Round) | over

var visiting = Visiting.over
var sprites = List<Sprite>()

live season = game.current.season
live visits = game.current.last_visits()

task act_out_visits {
  restart on @season

  for round in cues.in_rounds(@visits) {
    @visiting = :waiting
    await sleep(2s)
    @visiting = :flying(round)
    await sleep(2s)
    @visiting = :courting(round)
    await sleep(2500ms)
  }

  @visiting = :over
}

// Whatever a click here does can also be done with the signposts and the list of ducks.
pub view DuckLayer() {
  <canvas
    id="ducks"
    role="presentation"
    on.mount={await animate(element)}
    on.click={click_map(event)}
  ></canvas>
}

fn click_map(event: PointerEvent) {
  scale = layout.width / event.width
  spot = at(event.x * scale, event.y * scale)
  if flock.duck_at(@sprites, spot) is some(clicked) and choose_duck(clicked) { return }
  if layout.pond_at(spot, margin: 12.0) is some(pond) { game.choose_pond(pond) }
}

// Returns false if this duck can't be chosen just now.
fn choose_duck(clicked: Duck) -> Bool {
  if game.current.nest is some(nest) {
    if not nest.ducklings.has(clicked) { return false }
    game.toggle_duckling(clicked)
    return true
  }

  // It may be out visiting, so its own pond isn't always the one that it's drawn in.
  own_pond =
    Place.all.first_where(pond => game.current.ring.ducks(pond).has(clicked)) else return false
  game.choose_pond(own_pond)
  game.toggle_suitor(clicked)
  true
}

fn animate(canvas: HTMLCanvasElement) {
  pen = canvas.get_context("2d") else return
  var last_time = await Window.next_frame() / 1000.0
  loop {
    time = await Window.next_frame() / 1000.0

    // For someone who wants less motion, the clock stands still and every journey is over at once.
    if Window.matches_media("(prefers-reduced-motion: reduce)") {
      draw_frame(pen, 0.0, 60.0)
    } else {
      draw_frame(pen, time, time - last_time)
    }

    last_time = time
  }
}

fn draw_frame(pen: Pen, time: F64, seconds: F64) {
  var cast = cues.for_valley(game.current, game.next_move == :complete, time)
  if @visiting is not :over { cues.keep_visitors(edit cast, @visits) }
  if @visiting is :flying(round) | :courting(round) { cues.send_visitors(edit cast, round) }
  flock.advance(edit @sprites, cast, seconds)

  shapes.start_picture(pen, layout.width, layout.height)
  for sprite in @sprites {
    if game.suitors.has(sprite.duck) or game.brood.has(sprite.duck) {
      flock_art.draw_halo(pen, sprite)
    }

    flock_art.draw_sprite(pen, sprite, time)
  }

  if @visiting is :courting(round) {
    for visit in round.visits { flock_art.draw_answer(pen, visit, @sprites) }
  }
}
