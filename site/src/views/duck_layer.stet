// The ducks on the map, as they are now or as they were in an earlier season.
import ../art/answers
import ../art/flock { Sprite }
import ../art/flock_art
import ../art/point { Point }
import ../art/resident_cues
import ../art/shapes { Pen }
import ../art/visit_cues { Round }
import ../game
import ../rules/duck { Temperament }
import ../rules/place { Place }
import ../rules/ring { Ring }
import ./duck_canvas { DuckCanvas, long_enough }

// A season's visits are decided as it ends, and then each round of them is acted out in stages.
type Visiting = waiting | flying(Round) | courting(Round) | over

var visiting = Visiting.over
var sprites = List<Sprite>()

live season = game.current.season
live visits = game.current.last_visits()

task act_out_visits {
  restart on @season

  for round in visit_cues.in_rounds(@visits) {
    @visiting = :waiting
    await sleep(2s)
    @visiting = :flying(round)
    await sleep(2s)
    @visiting = :courting(round)
    await sleep(2500ms)
  }

  @visiting = :over
}

pub view DuckLayer() {
  <DuckCanvas draw={draw_present} takes_click={choose_duck_at} on.choose={game.choose_pond(value)}/>
}

// Returns false if there's no duck there, or it can't be chosen just now.
fn choose_duck_at(spot: Point) -> Bool {
  clicked = flock.duck_at(@sprites, spot) else return false
  if game.current.nest is some(nest) {
    if not nest.ducklings.has(clicked) { return false }
    game.toggle_duckling(clicked)
    return true
  }

  // It may be out visiting, so its own pond isn't always the one that it's drawn in.
  own_pond =
    Place.all.first_where(pond => game.current.ring.ducks(pond).has(clicked)) else return false
  game.choose_pond(own_pond)
  game.toggle_suitor(clicked)
  true
}

fn draw_present(pen: Pen, time: F64, seconds: F64) {
  // A change can complete a ring before it's won, and until it is, the ends keep to their bays.
  is_complete_and_won = game.next_move == :complete
  var cast = resident_cues.for_valley(game.current, are_ends_passing: is_complete_and_won, time)
  if @visiting is not :over {
    visit_cues.make_way(edit cast, game.current.ring, @visits)
    visit_cues.keep_visitors(edit cast, @visits)
  }

  if @visiting is :flying(round) | :courting(round) { visit_cues.send_visitors(edit cast, round) }
  flock.advance(edit @sprites, cast, seconds)

  flock_art.draw_flock(pen, @sprites, game.suitors + game.brood, time)
  if @visiting is :courting(round) {
    for visit in round.visits { answers.draw_answer(pen, visit, @sprites) }
  }
}

// The ducks of an earlier season. They come and go as one season follows another, but after any
// other jump in time they're simply there.
pub view PastDuckLayer(ponds: Ring, temperament: Temperament, season: Int, on.choose: Place) {
  // This is the end of a season, when a ring that's complete has been judged and so won.
  live are_ends_passing = ponds.is_complete(temperament)
  var swimmers = List<Sprite>()
  var drawn: Int? = none

  fn draw_past(pen: Pen, time: F64, seconds: F64) {
    has_jumped = @drawn != season and @drawn != season - 1
    if has_jumped { @swimmers = [] }
    @drawn = season
    cast = resident_cues.for_ponds(ponds, @are_ends_passing, time)
    flock.advance(edit @swimmers, cast, if has_jumped { long_enough } else { seconds })
    flock_art.draw_flock(pen, @swimmers, [], time)
  }

  <DuckCanvas draw={draw_past} takes_click={_ => false} on.choose={on.choose(value)}/>
}
