// The game that's being played, and what the player has chosen in it so far this season.
import storage
import ./rules/duck { Duck, will_pair }
import ./rules/place { Place }
import ./rules/ring { Pair }
import ./rules/valley { Valley }

// Everyone starts in the same valley.
const first_seed = 1

live saved = storage.slot("valley", Valley(first_seed, :choosy))

pub live current = @saved.value

// The pond that's open, and up to two of its ducks.
pub var pond = Place.home
pub var suitors = List<Duck>()

pub live couple: Pair? = if @suitors is [first, second] { Pair { first, second } } else { none }

pub live can_hatch =
  @couple is some(pair) and will_pair(pair.first, pair.second, @current.temperament)

pub fn open(place: Place) {
  if place != @pond { @suitors = [] }
  @pond = place
}

// Choosing a duck again lets it go, and choosing a third has it take the second one's place.
pub fn toggle_suitor(suitor: Duck) {
  if @suitors.has(suitor) {
    @suitors.retain(other => other != suitor)
    return
  }

  @suitors.truncate(1)
  @suitors.push(suitor)

  // A refusal goes in the notebook at once, but a willing pair only nests when the player says so.
  if not @can_hatch { court() }
}

fn court() {
  pair = @couple else return
  place = @pond
  @saved.change(it => it.court(place, pair))
}
