// Works out what the player might do next. Nothing here limits what they may do.
import ./duck { Duck, Temperament, will_pair }
import ./place { Place }
import ./ring { Ring }

pub type Advice =
  | settle(from: Place, to: Place)
  | mend(from: Place, to: Place)
  | part_ends(Place)
  | restock(from: Place, to: Place, barren: Place)
  // The ring only needs a season to pass, so any clutch will do.
  | nest_anywhere(nursery: Place)
  | complete
  | allow_more(Temperament)
  | stuck

// The six steps of the chain, from home outward, with the two sides taking turns.
const steps: List<(Place, Place)> = [
  (:home, :willow_pool),
  (:home, :alder_tarn),
  (:willow_pool, :reed_marsh),
  (:alder_tarn, :lily_mere),
  (:reed_marsh, :west_end),
  (:lily_mere, :east_end),
]

pub fn advise(ponds: Ring, temperament: Temperament, season: Int, has_won: Bool) -> Advice {
  spec is_done = has_won and ponds.is_complete(temperament)
  claim (result == :complete) == is_done
  claim (result is :nest_anywhere(_))
    == (not has_won and ponds.is_complete(temperament) and has_a_pair(ponds, temperament))

  // The player is told to give up exactly when there's a ring to finish, and no temperament gives
  // a pair to nest. If only a change would, they're told the least that does.
  claim (result == :stuck)
    == (not is_done and every other: Temperament { not has_a_pair(ponds, other) })
  claim (result is :stuck | :allow_more(_)) == (not is_done and not has_a_pair(ponds, temperament))
  claim if result is :allow_more(least) {
    every other: Temperament { has_a_pair(ponds, other) == (other.allowed >= least.allowed) }
  }

  // Any other advice can be followed.
  claim if result.route() is some((from, to)) {
    can_breed(ponds.ducks(from), temperament) and from.can_send_to(to)
  }

  if has_won and ponds.is_complete(temperament) { return :complete }
  breeding = nurseries(ponds, temperament)
  westmost = breeding.first() else return rescue(ponds)
  if must_last_the_season(ponds, temperament, has_won) { return :nest_anywhere(westmost) }
  need = greatest_need(ponds, temperament, season)
  (nursery, _) = need.route() else panic("each need is met by a brood")
  if breeding.has(nursery) { return need }

  // A pond with no willing pair can't send a brood until another pond has restocked it.
  source =
    breeding.min_by(pond => (Int(pond) - Int(nursery)).abs()) else panic("some pond has a pair")
  step = if Int(source) < Int(nursery) { 1 } else { -1 }
  :restock(source, Place.all[Int(source) + step], nursery)
}

// A ring is only won at a season's end, and a change of temperament can complete it sooner. This
// holds whatever the advice is, since there may be no pair to end the season with.
pub fn must_last_the_season(ponds: Ring, temperament: Temperament, has_won: Bool) -> Bool {
  not has_won and ponds.is_complete(temperament)
}

spec fn has_a_pair(ponds: Ring, temperament: Temperament) -> Bool {
  any pond: Place { can_breed(ponds.ducks(pond), temperament) }
}

fn nurseries(ponds: Ring, temperament: Temperament) -> List<Place> {
  claim result.is_empty() == not has_a_pair(ponds, temperament)

  Place.all.filter(pond => can_breed(ponds.ducks(pond), temperament))
}

// What's left to try when no pond holds a willing pair.
fn rescue(ponds: Ring) -> Advice {
  claim every other: Temperament {
    has_a_pair(ponds, other) == (result is :allow_more(enough) and other.allowed >= enough.allowed)
  }

  least =
    Temperament.all.first_where(other => not nurseries(ponds, other).is_empty()) else return :stuck
  :allow_more(least)
}

// What a ring that isn't complete needs most.
fn greatest_need(ponds: Ring, temperament: Temperament, season: Int) -> Advice {
  for (inner, outer) in steps {
    if ponds.ducks(outer).is_empty() { return :settle(inner, outer) }
  }

  for (inner, outer) in steps {
    western = if inner.next() == outer { inner } else { outer }
    if ponds.link(western, temperament) is :parted(_) { return :mend(inner, outer) }
  }

  :part_ends(if season % 2 == 0 { :east_end } else { :west_end })
}

// Where the advice says to nest, and where to send the brood.
pub fn Advice.route(self) -> (Place, Place)? {
  match self {
    :settle(from, to) | :mend(from, to) | :restock(from, to, _) => (from, to)
    :part_ends(pond) | :nest_anywhere(pond) => (pond, pond)
    :complete | :allow_more(_) | :stuck => none
  }
}

pub fn can_breed(ducks: [Duck], temperament: Temperament) -> Bool {
  // A duck always matches its own routine, but it takes two to nest.
  claim result == any first in ducks {
    any second in ducks {
      first != second and first.differences(second) <= temperament.allowed
    }
  }

  ducks.any(first => ducks.any(second => first != second and will_pair(first, second, temperament)))
}
