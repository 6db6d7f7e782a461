import ./helpers { dancer, ring_of }

fn valley_of(ponds: [Str], seed: u32 = 1) -> Valley {
  Valley { ..Valley(seed, :choosy), ring: ring_of(ponds), hatched: 100 }
}

// A valley whose only two ducks have nested at home. Their ducklings' ids are 100 to 104.
fn nesting() -> Valley {
  var game = valley_of(["", "", "", "bbbb bbss"])
  game.court(:home, Pair { first: dancer(0, "bbbb"), second: dancer(1, "bbss") })
  game
}

fn ids_at(game: Valley, place: Place) -> List<Size> {
  game.ring.ducks(place).map(resident => resident.id)
}

test "a new valley has a willing pair at home" (seed: u32, temperament: Temperament) {
  game = Valley(seed, temperament)
  founders = game.ring.ducks(:home)
  expect will_pair(founders[0], founders[2], temperament)
  expect Place.all.map(pond => game.ring.ducks(pond).size) == [0, 0, 0, 4, 0, 0, 0]
}

test "a refusal is noted once however often it's tried, and makes no nest" {
  var game = valley_of(["", "", "", "bbbb bsss"])
  pair = Pair { first: dancer(0, "bbbb"), second: dancer(1, "bsss") }
  game.court(:home, pair)
  game.court(:home, pair)
  expect game.nest is none
  expect game.notebook == [Encounter { season: 1, from: :home, to: :home, pair, ducklings: [] }]
}

test "a duck can't nest with itself, or with one from another pond" {
  var game = valley_of(["", "", "bbbb", "bbbb"])
  game.court(:home, Pair { first: dancer(1, "bbbb"), second: dancer(each(0, 1), "bbbb") })
  expect game.nest is none and game.notebook.is_empty()
}

test "just the chosen ducklings move, and only once" {
  var game = nesting()
  game.settle([104, 101], :alder_tarn)
  game.settle([104, 101], :willow_pool)
  expect ids_at(game, :alder_tarn).filter(id => id <= 104) == [101, 104]
  expect ids_at(game, :willow_pool) == [] and game.season == 2
}

test "a brood is two or three ducklings, and goes no further than the next pond" {
  game = nesting()
  expect game.can_settle([100, 101], :home) and game.can_settle([100, 101, 102], :willow_pool)
  expect not game.can_settle([100, 101], :reed_marsh)
  expect not game.can_settle([100, 100], :home) and not game.can_settle([100, 0], :home)
  expect not game.can_settle([100, 101, 102, 103], :home)
}

test "letting a clutch go takes one season" {
  var game = nesting()
  game.release()
  game.release()
  expect game.season == 2 and ids_at(game, :home) == [0, 1]
}
