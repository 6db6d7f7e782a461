// What the number beside each listed duck measures, which is how far it has come from the other
// side of the mountain.
import ./duck { Duck }
import ./place { Place }
import ./ring { Ring, closest_pair }

// The furthest pond that's settled on the other side of the mountain. Home has no other side.
pub fn far_tip(ponds: Ring, place: Place) -> Place? {
  settled = ponds.settled()
  match try place.side {
    :west => settled.last()
    :east => settled.first()
  }
}

// How many differences there are between a duck and the closest one in a pond.
pub fn distance_to(ponds: Ring, place: Place, outsider: Duck) -> Int? {
  closest_pair([outsider], ponds.ducks(place))?.differences()
}
