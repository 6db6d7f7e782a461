import ../rules/fixtures { after_idle_season, ring_of }
import ../rules/ring { Pair }
import ./layout

// A duck reaches 29 to either side and stands 38 high, at a size of 1.
fn overlap(one: Cue, other: Cue) -> Bool {
  front = if one.position.y > other.position.y { one } else { other }
  (one.position.x - other.position.x).abs() < 29.0 * (one.size + other.size)
    and (one.position.y - other.position.y).abs() < 38.0 * front.size
}

test "a visitor lands on the water, and neither lands nor waits on any other duck" (
  seed: u32,
  is_complete: Bool,
  seconds: u16,
) {
  var game = after_idle_season(["bbbb bbbb bbbb bbbb bbbb"; 7], seed: seed)

  // The player may hatch the next clutch while the visitors are still out.
  visits = game.last_visits()
  nursery = visits[0].to
  [first, second, ..] = copy game.ring.ducks(nursery) else panic("the pond is full")
  game.court(nursery, Pair { first, second })

  for round in in_rounds(visits) {
    var cast = for_valley(game, is_complete, F64(seconds))
    make_way(edit cast, game.ring, visits)
    keep_visitors(edit cast, visits)
    for is_landed in [false, true] {
      if is_landed { send_visitors(edit cast, round) }
      for visit in visits {
        visitor =
          cast.first_where(cue => cue.duck == visit.pair.first) else panic("it's on the map")
        if is_landed and round.visits.has(visit) {
          expect layout.pond_at(visitor.position) == visit.to
        } else if game.ring.ducks(visit.from).has(visitor.duck) {
          continue
        }

        expect cast.all(other => other.duck == visitor.duck or not overlap(visitor, other))
      }
    }
  }
}

// How far a point is from the box that a duck fills.
fn clearance(spot: Point, cue: Cue) -> F64 {
  across = (spot.x - cue.position.x).abs() - 29.0 * cue.size
  down = (spot.y - (cue.position.y - 19.0 * cue.size)).abs() - 19.0 * cue.size
  max(across, 0.0).hypot(max(down, 0.0))
}

test "on all 14 routes, a mark is right by its visitor, and twice as far from any other duck" {
  pond = Place.all[each(0..7)]
  (from, to) = each((pond, pond.next()), (pond.next(), pond))
  ponds = ring_of(["bbbb bbbb bbbb bbbb bbbb"; 7])
  visitor = ponds.ducks(from)[0]
  pair = Pair { first: visitor, second: ponds.ducks(to)[0] }
  visit = Encounter { season: 1, from, to, pair, ducklings: [] }

  var cast = for_ponds(ponds, each(false, true), 0.0)
  make_way(edit cast, ponds, [visit])
  send_visitors(edit cast, Round { visits: [visit] })
  spot = answer_spot(visit)
  [nearest, next, ..] = cast.sorted_by(cue => clearance(spot, cue)) else panic("the ponds are full")
  expect nearest.duck == visitor

  // The mark doesn't hide its visitor, and there's no room for another between them.
  expect 0.8 * answer_radius <= clearance(spot, nearest) <= 1.5 * answer_radius
  expect clearance(spot, next) >= 2.0 * clearance(spot, nearest)
}
