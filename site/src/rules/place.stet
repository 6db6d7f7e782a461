// The seven ponds, in order from the west end of the chain, through home, to the east end.
import json { Json }

pub type Side = west | east

pub table Place | title: Str    | side: Side? {
  west_end      | "Sunset Bay"  | :west
  reed_marsh    | "Reed Marsh"  | :west
  willow_pool   | "Willow Pool" | :west
  home          | "Home Pond"   | none
  alder_tarn    | "Alder Tarn"  | :east
  lily_mere     | "Lily Mere"   | :east
  east_end      | "Sunrise Bay" | :east
}

pub Place is Json

// The next pond around the mountain. The ring closes where the east end meets the west.
pub fn Place.next(self) -> Place {
  claim if self == :east_end { result == :west_end } else { Int(result) == Int(self) + 1 }

  Place.all[(Int(self) + 1) % Place.all.size]
}

pub spec fn are_neighbors(one: Place, other: Place) -> Bool {
  one.next() == other or other.next() == one
}

// A brood stays where it hatched, or goes one pond along the chain. It never crosses between the
// two ends, which have to be reached by their own sides of the mountain.
pub fn Place.can_send_to(self, other: Place) -> Bool {
  spec joins_the_ends = self is :west_end | :east_end and other is :west_end | :east_end
  claim result == (self == other or (are_neighbors(self, other) and not joins_the_ends))

  (Int(self) - Int(other)).abs() <= 1
}

claim not Place.west_end.can_send_to(:east_end) and not Place.east_end.can_send_to(:west_end)

pub fn Place.steps_from_home(self) -> Int { (Int(self) - Int(Place.home)).abs() }

pub fn Place.destinations(self) -> List<Place> { Place.all.filter(other => @can_send_to(other)) }

expect Place.east_end.next() == :west_end and Place.home.next() == :alder_tarn
expect Place.home.destinations() == [:willow_pool, :home, :alder_tarn]
expect Place.east_end.destinations() == [:lily_mere, :east_end]
