import ../rules/fixtures { after_idle_season }
import ../rules/ring { Pair }
import ./resident_cues { for_valley }

// A duck reaches 29 to either side and stands 38 high, at a size of 1.
fn overlap(one: Cue, other: Cue) -> Bool {
  front = if one.position.y > other.position.y { one } else { other }
  (one.position.x - other.position.x).abs() < 29.0 * (one.size + other.size)
    and (one.position.y - other.position.y).abs() < 38.0 * front.size
}

test "a visitor lands on the water, and neither lands nor waits on any other duck" (
  seed: u32,
  are_ends_passing: Bool,
  seconds: u16,
) {
  var game = after_idle_season(["bbbb bbbb bbbb bbbb bbbb"; 7], seed: seed)

  // The player may hatch the next clutch while the visitors are still out.
  visits = game.last_visits()
  nursery = visits[0].to
  [first, second, ..] = copy game.ring.ducks(nursery) else panic("the pond is full")
  game.court(nursery, Pair { first, second })

  for round in in_rounds(visits) {
    var cast = for_valley(game, are_ends_passing, F64(seconds))
    make_way(edit cast, game.ring, visits)
    keep_visitors(edit cast, visits)
    for is_landed in [false, true] {
      if is_landed { send_visitors(edit cast, round) }
      for visit in visits {
        visitor =
          cast.first_where(cue => cue.duck == visit.pair.first) else panic("it's on the map")
        if is_landed and round.visits.has(visit) {
          expect layout.pond_at(visitor.position) == visit.to
        } else if game.ring.ducks(visit.from).has(visitor.duck) {
          continue
        }

        expect cast.all(other => other.duck == visitor.duck or not overlap(visitor, other))
      }
    }
  }
}
