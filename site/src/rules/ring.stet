// Who lives in each pond, which ponds that links, and when the ring is complete.
import json { Json }
import ./duck { Duck, Temperament, will_pair }
import ./place { Place }

pub const capacity = 5

pub data Pair { first: Duck, second: Duck }
pub Pair is Json

pub fn Pair.differences(self) -> Int { @first.differences(@second) }

pub fn Pair.swapped(self) -> Pair { Pair { first: @second, second: @first } }

// How a pond gets on with the next one, and the closest pair that the two hold.
pub type Link = unsettled | linked(Pair) | parted(Pair)

pub fn Link.closest(self) -> Pair? {
  // Otherwise what `Ring.link` claims of its closest pair could be true of no pair at all.
  claim (result is none) == (self is :unsettled)

  match self {
    :unsettled => none
    :linked(pair) | :parted(pair) => pair
  }
}

pub type LinkChange = made | broken

// Only a link that held can be broken, so two ponds that meet as strangers are no change.
pub fn Link.change_to(self, later: Link) -> LinkChange? {
  match (self, later) {
    (:unsettled | :parted(_), :linked(_)) => :made
    (:linked(_), :unsettled | :parted(_)) => :broken
    else => none
  }
}

// A pond's ducks are in the order that they came, with the eldest first.
pub type Ring { ponds: List<List<Duck>> }
  claim @ponds.size == Place.all.size
  claim every pond in @ponds { pond.size <= capacity }

pub Ring is Json

pub fn Ring.new() -> Ring { Ring { ponds: List.filled(Place.all.size, List<Duck>()) } }

pub fn Ring.ducks(self, place: Place) -> [Duck] { @ponds[Int(place)] }

// The ponds that have ducks, from west to east.
pub fn Ring.settled(self) -> List<Place> { Place.all.filter(pond => not @ducks(pond).is_empty()) }

// A save is checked against these as it's read, and that can't run `every pond: Place`.
pub spec fn Ring.has_distinct_ids(self) -> Bool {
  every one in Place.all {
    are_distinct(@ducks(one)) and every other in Place.all {
      one == other or every first in @ducks(one) {
        every second in @ducks(other) { first.id != second.id }
      }
    }
  }
}

pub spec fn are_distinct(ducks: [Duck]) -> Bool {
  every later in 0..ducks.size {
    every earlier in 0..later { ducks[earlier].id != ducks[later].id }
  }
}

pub spec fn Ring.has_ids_below(self, limit: Int) -> Bool {
  every pond in Place.all {
    every resident in @ducks(pond) { resident.id < limit }
  }
}

// The eldest ducks, who'd fly off to make room for this many newcomers.
pub fn Ring.displaced(self, place: Place, newcomers: Int) -> [Duck] {
  require newcomers <= capacity

  ducks = @ducks(place)
  ducks[..max(0, ducks.size + newcomers - capacity)]
}

// Who is left once the eldest have flown off.
pub spec fn five_youngest(ducks: [Duck]) -> [Duck] { ducks[max(0, ducks.size - 5)..] }

pub fn Ring.admit(edit self, place: Place, newcomers: [Duck]) {
  require newcomers.size <= capacity
  claim @ducks(place) == five_youngest(old @ducks(place) + newcomers)
  claim old @displaced(place, newcomers.size) + @ducks(place) == old @ducks(place) + newcomers
  claim every other: Place { other == place or @ducks(other) == (old self).ducks(other) }

  // A pond never dwindles, so one that's settled stays settled.
  claim @ducks(place).size >= old @ducks(place).size

  // Ducklings that are younger than every resident can't be mistaken for one.
  spec are_new = are_distinct(newcomers)
    and every newcomer in newcomers { old @has_ids_below(newcomer.id) }
  claim if are_new and old @has_distinct_ids() { @has_distinct_ids() }

  leaving = @displaced(place, newcomers.size).size
  @ponds[Int(place)] = @ducks(place)[leaving..] + newcomers
}

// The two ducks, one from each group, whose routines differ least.
pub fn closest_pair(these: [Duck], those: [Duck]) -> Pair? {
  claim (result is none) == (these.is_empty() or those.is_empty())
  claim if result is some(pair) {
    these.has(pair.first) and those.has(pair.second) and is_closest(pair, these, those)
  }

  first = try these.first()
  best = Pair { first, second: try nearest(first, those) }
  rival = closest_pair(these[1..], those) else return best
  if rival.differences() < best.differences() { rival } else { best }
}

pub spec fn is_closest(pair: Pair, these: [Duck], those: [Duck]) -> Bool {
  every first in these {
    every second in those { pair.differences() <= first.differences(second) }
  }
}

fn nearest(suitor: Duck, others: [Duck]) -> Duck? {
  claim (result is none) == others.is_empty()
  claim if result is some(found) {
    others.has(found)
      and every other in others { suitor.differences(found) <= suitor.differences(other) }
  }

  others.min_by(other => suitor.differences(other))
}

pub spec fn hold_willing_pair(these: [Duck], those: [Duck], temperament: Temperament) -> Bool {
  any first in these {
    any second in those { will_pair(first, second, temperament) }
  }
}

// The link from a pond to the next one.
pub fn Ring.link(self, place: Place, temperament: Temperament) -> Link {
  claim never panics except ["deep recursion"]
  claim (result is :linked(_))
    == hold_willing_pair(@ducks(place), @ducks(place.next()), temperament)
  claim (result is :unsettled) == (@ducks(place).is_empty() or @ducks(place.next()).is_empty())
  claim if result.closest() is some(shown) {
    @ducks(place).has(shown.first)
      and @ducks(place.next()).has(shown.second)
      and is_closest(shown, @ducks(place), @ducks(place.next()))
  }

  pair = closest_pair(@ducks(place), @ducks(place.next())) else return :unsettled
  if will_pair(pair.first, pair.second, temperament) { :linked(pair) } else { :parted(pair) }
}

// The link from each pond to the next, in the order of `Place.all`.
pub fn Ring.links(self, temperament: Temperament) -> List<Link> {
  Place.all.map(place => @link(place, temperament))
}

// The goal is an unbroken chain of willing neighbors, whose two ends hold no willing pair.
pub fn Ring.is_complete(self, temperament: Temperament) -> Bool {
  claim result == every place: Place {
    hold_willing_pair(@ducks(place), @ducks(place.next()), temperament) == (place != :east_end)
  }

  Place.all.all(place => (@link(place, temperament) is :linked(_)) == (place != :east_end))
}

// How many willing pairs a pond and the next one hold, which tells how safe their link is.
pub fn Ring.link_strength(self, place: Place, temperament: Temperament) -> Int {
  claim result == willing_pairs(@ducks(place), @ducks(place.next()), temperament)

  // A badge never shows 0 on a ribbon, or more than 0 between strangers.
  claim (result > 0) == (@link(place, temperament) is :linked(_))

  neighbors = @ducks(place.next())
  proof willing_pairs_add_up(@ducks(place), neighbors, temperament)
  @ducks(place).sum(first => neighbors.count(second => will_pair(first, second, temperament)))
}

spec fn willing_pairs(these: [Duck], those: [Duck], temperament: Temperament) -> Int {
  these.flat_map(first => those.filter(second => will_pair(first, second, temperament))).size
}

proof fn willing_pairs_add_up(these: [Duck], those: [Duck], temperament: Temperament) {
  spec total = these.sum(first => those.count(second => will_pair(first, second, temperament)))
  claim total == willing_pairs(these, those, temperament)
  claim (total > 0) == hold_willing_pair(these, those, temperament)

  if these.size > 0 {
    willing_pairs_add_up(these[..these.size - 1], those, temperament)
  }
}
