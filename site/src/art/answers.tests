import ../rules/fixtures { ring_of }
import ../rules/ring { Pair }
import ./flock { Cue }
import ./resident_cues { for_ponds }
import ./visit_cues { in_rounds, make_way, send_visitors }

// How far a point is from the box that a duck fills.
fn clearance(spot: Point, cue: Cue) -> F64 {
  across = (spot.x - cue.position.x).abs() - 29.0 * cue.size
  down = (spot.y - (cue.position.y - 19.0 * cue.size)).abs() - 19.0 * cue.size
  max(across, 0.0).hypot(max(down, 0.0))
}

test "on all 14 routes, an answer is right by its visitor, and twice as far from any other duck" {
  pond = Place.all[each(0..7)]
  (from, to) = each((pond, pond.next()), (pond.next(), pond))
  ponds = ring_of(["bbbb bbbb bbbb bbbb bbbb"; 7])
  visitor = ponds.ducks(from)[0]
  pair = Pair { first: visitor, second: ponds.ducks(to)[0] }
  visit = Encounter { season: 1, from, to, pair, ducklings: [] }

  var cast = for_ponds(ponds, each(false, true), 0.0)
  make_way(edit cast, ponds, [visit])
  send_visitors(edit cast, in_rounds([visit])[0])
  spot = answer_spot(visit)
  [nearest, next, ..] = cast.sorted_by(cue => clearance(spot, cue)) else panic("the ponds are full")
  expect nearest.duck == visitor

  // The answer doesn't hide its visitor, and there's no room for another between them.
  expect 0.8 * answer_radius <= clearance(spot, nearest) <= 1.5 * answer_radius
  expect clearance(spot, next) >= 2.0 * clearance(spot, nearest)
}
