// Works out what the player might do next. Nothing here limits what they may do.
import ./duck { Duck, Temperament, will_pair }
import ./place { Place }
import ./ring { Ring, closest_pair }

pub type Advice =
  | settle(from: Place, to: Place)
  | mend(from: Place, to: Place)
  | part_ends(Place)
  | restock(from: Place, to: Place, barren: Place)
  | complete
  | stuck

// The six steps of the chain, from home outward, with the two sides taking turns.
const steps: List<(Place, Place)> = [
  (:home, :willow_pool),
  (:home, :alder_tarn),
  (:willow_pool, :reed_marsh),
  (:alder_tarn, :lily_mere),
  (:reed_marsh, :west_end),
  (:lily_mere, :east_end),
]

pub fn advise(ponds: Ring, temperament: Temperament, season: Int) -> Advice {
  claim (result == :complete) == ponds.is_complete(temperament)

  // The player is told to give up exactly when there's a ring to finish and no pair to nest.
  claim (result == :stuck)
    == (not ponds.is_complete(temperament)
      and every pond: Place { not can_breed(ponds.ducks(pond), temperament) })

  // Any other advice can be followed.
  claim if result.route() is some((from, to)) {
    can_breed(ponds.ducks(from), temperament) and from.can_send_to(to)
  }

  need = greatest_need(ponds, temperament, season)
  (nursery, _) = need.route() else return need
  breeding = Place.all.filter(pond => can_breed(ponds.ducks(pond), temperament))
  if breeding.has(nursery) { return need }

  // A pond with no willing pair can't send a brood until another pond has restocked it.
  source = breeding.min_by(pond => (Int(pond) - Int(nursery)).abs()) else return :stuck
  step = if Int(source) < Int(nursery) { 1 } else { -1 }
  :restock(source, Place.all[Int(source) + step], nursery)
}

fn greatest_need(ponds: Ring, temperament: Temperament, season: Int) -> Advice {
  if ponds.is_complete(temperament) { return :complete }
  for (inner, outer) in steps {
    if ponds.ducks(outer).is_empty() { return :settle(inner, outer) }
  }

  for (inner, outer) in steps {
    western = if inner.next() == outer { inner } else { outer }
    if ponds.link(western, temperament) is :parted(_) { return :mend(inner, outer) }
  }

  :part_ends(if season % 2 == 0 { :east_end } else { :west_end })
}

// Where the advice says to nest, and where to send the brood.
pub fn Advice.route(self) -> (Place, Place)? {
  match self {
    :settle(from, to) | :mend(from, to) | :restock(from, to, _) => (from, to)
    :part_ends(end) => (end, end)
    :complete | :stuck => none
  }
}

pub fn can_breed(ducks: [Duck], temperament: Temperament) -> Bool {
  // A duck always matches its own routine, but it takes two to nest.
  claim result == any first in ducks {
    any second in ducks {
      first != second and first.differences(second) <= temperament.allowed
    }
  }

  ducks.any(first => ducks.any(second => first != second and will_pair(first, second, temperament)))
}

// The furthest pond that's settled on the other side of the mountain. Home has no other side.
pub fn far_tip(ponds: Ring, place: Place) -> Place? {
  settled = Place.all.filter(pond => not ponds.ducks(pond).is_empty())
  match try place.side {
    :west => settled.last()
    :east => settled.first()
  }
}

// How many differences there are between a duck and the closest one in a pond.
pub fn distance_to(ponds: Ring, place: Place, outsider: Duck) -> Int? {
  closest_pair([outsider], ponds.ducks(place))?.differences()
}
