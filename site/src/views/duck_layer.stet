// The canvas that lies over the land, on which the ducks swim and fly.
import browser
import ../art/answers
import ../art/flock { Sprite }
import ../art/flock_art
import ../art/layout
import ../art/point { Point, at }
import ../art/resident_cues
import ../art/shapes { Pen }
import ../art/visit_cues { Round }
import ../game
import ../rules/duck { Duck, Temperament }
import ../rules/place { Place }
import ../rules/ring { Ring }

// Every journey across the map is over in this many seconds.
const long_enough = 60.0

// A season's visits are decided as it ends, and then each round of them is acted out in stages.
type Visiting = waiting | flying(Round) | courting(Round) | over

var visiting = Visiting.over
var sprites = List<Sprite>()

live season = game.current.season
live visits = game.current.last_visits()

task act_out_visits {
  restart on @season

  for round in visit_cues.in_rounds(@visits) {
    @visiting = :waiting
    await sleep(2s)
    @visiting = :flying(round)
    await sleep(2s)
    @visiting = :courting(round)
    await sleep(2500ms)
  }

  @visiting = :over
}

// Whatever a click here does can also be done with the signposts and the list of ducks.
pub view DuckLayer() {
  <canvas
    id="ducks"
    role="presentation"
    on.mount={await animate(element, draw_frame)}
    on.click={click_map(event)}
  ></canvas>
}

fn spot_of(event: PointerEvent) -> Point {
  scale = layout.width / event.width
  at(event.x * scale, event.y * scale)
}

fn click_map(event: PointerEvent) {
  spot = spot_of(event)
  if flock.duck_at(@sprites, spot) is some(clicked) and choose_duck(clicked) { return }
  if layout.pond_at(spot, margin: 12.0) is some(pond) { game.choose_pond(pond) }
}

// Returns false if this duck can't be chosen just now.
fn choose_duck(clicked: Duck) -> Bool {
  if game.current.nest is some(nest) {
    if not nest.ducklings.has(clicked) { return false }
    game.toggle_duckling(clicked)
    return true
  }

  // It may be out visiting, so its own pond isn't always the one that it's drawn in.
  own_pond =
    Place.all.first_where(pond => game.current.ring.ducks(pond).has(clicked)) else return false
  game.choose_pond(own_pond)
  game.toggle_suitor(clicked)
  true
}

// Calls `draw` for each frame, with the time and how many seconds have gone by since the last one.
fn animate(canvas: HTMLCanvasElement, draw: fn(Pen, F64, F64)) {
  pen = canvas.get_context("2d") else return
  var last_time = await Window.next_frame() / 1000.0
  loop {
    time = await Window.next_frame() / 1000.0

    // For someone who wants less motion, the clock stands still and every journey is over at once.
    if Window.matches_media("(prefers-reduced-motion: reduce)") {
      draw(pen, 0.0, long_enough)
    } else {
      draw(pen, time, time - last_time)
    }

    last_time = time
  }
}

fn draw_frame(pen: Pen, time: F64, seconds: F64) {
  var cast = resident_cues.for_valley(game.current, game.next_move == :complete, time)
  if @visiting is not :over {
    visit_cues.make_way(edit cast, game.current.ring, @visits)
    visit_cues.keep_visitors(edit cast, @visits)
  }

  if @visiting is :flying(round) | :courting(round) { visit_cues.send_visitors(edit cast, round) }
  flock.advance(edit @sprites, cast, seconds)

  shapes.start_picture(pen, layout.width, layout.height)
  for sprite in @sprites {
    if game.suitors.has(sprite.duck) or game.brood.has(sprite.duck) {
      flock_art.draw_halo(pen, sprite)
    }

    flock_art.draw_sprite(pen, sprite, time)
  }

  if @visiting is :courting(round) {
    for visit in round.visits { answers.draw_answer(pen, visit, @sprites) }
  }
}

// The ducks of an earlier season. They come and go as one season follows another, but after any
// other jump in time they're simply there.
pub view PastDuckLayer(ponds: Ring, temperament: Temperament, season: Int, on.choose: Place) {
  live is_complete = ponds.is_complete(temperament)
  var swimmers = List<Sprite>()
  var drawn: Int? = none

  fn draw_past(pen: Pen, time: F64, seconds: F64) {
    has_jumped = @drawn != season and @drawn != season - 1
    if has_jumped { @swimmers = [] }
    @drawn = season
    cast = resident_cues.for_ponds(ponds, @is_complete, time)
    flock.advance(edit @swimmers, cast, if has_jumped { long_enough } else { seconds })

    shapes.start_picture(pen, layout.width, layout.height)
    for swimmer in @swimmers { flock_art.draw_sprite(pen, swimmer, time) }
  }

  <canvas
    id="ducks"
    role="presentation"
    on.mount={await animate(element, draw_past)}
    on.click={if layout.pond_at(spot_of(event), margin: 12.0) is some(pond) { on.choose(pond) }}
  ></canvas>
}
