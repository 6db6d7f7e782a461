// Where everything is on the map. The canvas and the buttons that lie over it both go by this.
import ../rules/place { Place }
import ./point { Point, at }

pub const width = 1000.0
pub const height = 800.0

// Ponds are seen from above and in front, so they're wider than they're deep.
pub const pond_radius_x = 124.0
pub const pond_radius_y = 60.0

// The two ends are bays of one lake, and this is the strait between them.
pub const strait = at(500.0, 672.0)

pub table center(pond: Place) -> Point {
  :west_end    => at(352.0, 672.0)
  :reed_marsh  => at(150.0, 488.0)
  :willow_pool => at(172.0, 275.0)
  :home        => at(500.0, 168.0)
  :alder_tarn  => at(828.0, 275.0)
  :lily_mere   => at(850.0, 488.0)
  :east_end    => at(648.0, 672.0)
}

pub table signpost(pond: Place) -> Point {
  :west_end    => at(310.0, 758.0)
  :reed_marsh  => at(105.0, 572.0)
  :willow_pool => at(135.0, 194.0)
  :home        => at(500.0, 84.0)
  :alder_tarn  => at(865.0, 194.0)
  :lily_mere   => at(895.0, 572.0)
  :east_end    => at(690.0, 758.0)
}

// The middle of the trail from a pond to the next one.
pub table waypoint(pond: Place) -> Point {
  :west_end    => at(243.0, 585.0)
  :reed_marsh  => at(118.0, 382.0)
  :willow_pool => at(312.0, 186.0)
  :home        => at(688.0, 186.0)
  :alder_tarn  => at(882.0, 382.0)
  :lily_mere   => at(757.0, 585.0)
  :east_end    => at(500.0, 764.0)
}

// A point on that trail, which curves from one pond's center to the next's through the waypoint.
pub fn along_trail(pond: Place, share: F64) -> Point {
  (start, end) = (center(pond), center(pond.next()))
  control = start.toward(end, 0.5).toward(waypoint(pond), 2.0)
  start.toward(control, share).toward(control.toward(end, share), share)
}

// The pond that covers a point, once its shore has been pushed out by `margin`.
pub fn pond_at(spot: Point, margin: F64 = 0.0) -> Place? {
  Place.all.first_where(pond => {
    across = (spot.x - center(pond).x) / (pond_radius_x + margin)
    down = (spot.y - center(pond).y) / (pond_radius_y + margin)
    across.hypot(down) <= 1.0
  })
}

expect Place.all.all(pond => pond_at(center(pond)) == pond and pond_at(waypoint(pond)) is none)
expect along_trail(:home, 0.5) == waypoint(:home)
