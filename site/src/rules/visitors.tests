import ./fixtures { ring_of }

test "each route, each visitor and each host is about as likely as any other" {
  ponds = ring_of(["bbbb bbbb bbbb bbbb bbbb"; 7])
  var rng = random.new(1), routes = Map<(Place, Place), Int>()
  var flights = Map<Size, Int>(), welcomes = Map<Size, Int>()
  for _ in 0..7000 {
    for visit in plan(ponds, edit rng) {
      routes.get_or_insert((visit.from, visit.to), 0) += 1
      flights.get_or_insert(visit.pair.first.id, 0) += 1
      welcomes.get_or_insert(visit.pair.second.id, 0) += 1
    }
  }

  // 21,000 visits are 1,500 a route, and 600 a duck. Each margin is four standard deviations.
  expect routes.size == 14 and routes.all((_, visits) => 1350 <= visits <= 1650)
  for by_duck in [flights, welcomes] {
    expect by_duck.size == 35 and by_duck.all((_, visits) => 500 <= visits <= 700)
  }
}
