// The game that's being played, and what the player has chosen in it so far this season.
import storage
import widgets/dialog
import ./overlay
import ./rules/advice { advise }
import ./rules/duck { Duck, Temperament, will_pair }
import ./rules/place { Place }
import ./rules/ring { Pair }
import ./rules/valley { Turn, Valley, largest_brood }
import ./views/reminder

// Everyone starts in the same valley.
const first_seed = 1

live saved = storage.slot("valley", Valley(first_seed, :choosy), on.outside_change: catch_up())

pub live current = @saved.value
pub live is_save_unreadable = @saved.is_unreadable

pub live next_move =
  advise(@current.ring, @current.temperament, @current.season, @current.has_won())

pub live must_last_the_season =
  advice.must_last_the_season(@current.ring, @current.temperament, @current.has_won())

// The pond that's open, and up to two of its ducks.
pub var pond = Place.home
pub var suitors = List<Duck>()

pub live couple: Pair? = if @suitors is [first, second] { Pair { first, second } } else { none }

pub live can_hatch =
  @couple is some(pair) and will_pair(pair.first, pair.second, @current.temperament)

// While there's a nest, these are the ducklings that will move, and the pond that they'll go to.
pub var brood = List<Duck>()
var chosen_destination: Place? = none

live brood_ids = @brood.map(duckling => duckling.id)
pub live destination = @chosen_destination else suggested_destination()
pub live can_settle = @current.can_settle(@brood_ids, @destination)

// The pond whose signpost is lit.
pub live highlighted = if @current.nest is none { @pond } else { @destination }

fn suggested_destination() -> Place {
  nursery = @current.nest?.to else return @pond
  if @next_move.route() is some((from, to)) and from == nursery { return to }
  nursery.destinations().first_where(place => @current.ring.ducks(place).is_empty()) else nursery
}

// Opens a pond, or while there's a nest, makes it the brood's destination.
pub fn choose_pond(place: Place) {
  if @current.nest is some(nest) {
    if nest.to.can_send_to(place) {
      @chosen_destination = place
    } else {
      reminder.show("{place.title} is too far for a brood from {nest.to.title}.")
    }

    return
  }

  if place != @pond { @suitors = [] }
  @pond = place
}

// Choosing a duck again lets it go, and choosing a third has it take the second one's place.
pub fn toggle_suitor(suitor: Duck) {
  if @suitors.has(suitor) {
    @suitors.retain(other => other != suitor)
    return
  }

  @suitors.truncate(1)
  @suitors.push(suitor)

  // A refusal goes in the notebook at once, but a willing pair only nests when the player says so.
  if not @can_hatch { court() }
}

// Every move is saved through here. The claims in app.stet rule out any other way.
fn play(turn: Turn) { @saved.change(it => it.play(turn)) }

fn court() {
  pair = @couple else return
  play(:court(@pond, pair))
}

pub fn hatch() {
  court()
  start_next_step()
}

pub fn toggle_duckling(duckling: Duck) {
  if @brood.has(duckling) {
    @brood.retain(other => other != duckling)
  } else if @brood.size < largest_brood {
    @brood.push(duckling)
  } else {
    reminder.show("A brood has at most {largest_brood} ducklings. Put one back first.")
  }
}

pub fn settle() {
  nest = @current.nest else return
  place = @destination
  play(:settle(nest, @brood_ids, place))
  @pond = place
  start_next_season()
}

pub action release() {
  skip if running

  nest = @current.nest else return
  detail = "The season will pass, and visitors will still come."
  if not await dialog.confirm(
    "Let the whole clutch fly away?",
    detail: detail,
    accept: "Let them go",
  ) {
    return
  }

  play(:release(nest))
  start_next_season()
}

pub fn change_temperament(chosen: Temperament) {
  if chosen == @current.temperament { return }
  play(:change(chosen))
  catch_up()
}

pub fn start_over(temperament: Temperament) {
  @saved.set(Valley(u32(Random.below(u32.max_value())), temperament))
  @pond = :home
  start_next_step()
}

fn start_next_season() {
  if @current.completed_in == @current.season - 1 { overlay.show(:finale) }
  start_next_step()
}

fn start_next_step() {
  forget_choices()
  overlay.focus_next_step()
}

// Another tab has played on, or the temperament has changed, so what was chosen or celebrated here
// may no longer be there.
fn catch_up() {
  forget_choices()
  overlay.close_outdated(has_clutch: @current.nest is not none)
}

fn forget_choices() {
  @suitors = []
  @brood = []
  @chosen_destination = none
  reminder.dismiss()
}
