import ../fixtures { dancer, valley_of }

test "a refusal is noted once however often it's tried, in either order, and makes no nest" {
  var game = valley_of(["", "", "", "bbbb bsss"])
  pair = Pair { first: dancer(0, "bbbb"), second: dancer(1, "bsss") }
  game.court(:home, pair)
  game.court(:home, pair)
  game.court(:home, Pair { first: pair.second, second: pair.first })
  expect game.nest is none
  expect game.notebook == [Encounter { season: 1, from: :home, to: :home, pair, ducklings: [] }]
}

test "a refusal is noted afresh with another partner, or in another season" {
  var game = valley_of(["", "", "", "bbbb bbbb ssss"])
  [pip, mabel, otto] = copy game.ring.ducks(:home) else panic("home has three ducks")
  for (first, second) in [(pip, otto), (otto, mabel), (pip, mabel)] {
    game.court(:home, Pair { first, second })
  }

  game.release()
  game.court(:home, Pair { first: otto, second: pip })
  expect game.notebook.map(entry => (entry.season, entry.pair.first.id, entry.pair.second.id))
    == [(1, 0, 2), (1, 2, 1), (1, 0, 1), (2, 2, 0)]
}

test "a duck can't nest with itself, or with one from another pond" {
  var game = valley_of(["", "", "bbbb", "bbbb"])
  game.court(:home, Pair { first: dancer(1, "bbbb"), second: dancer(each(0, 1), "bbbb") })
  expect game.nest is none and game.notebook.is_empty()
}

test "just the chosen ducklings move, and only once" {
  var game = nesting()
  game.settle([104, 101], :alder_tarn)
  game.settle([104, 101], :willow_pool)
  expect ids_at(game, :alder_tarn).filter(id => id <= 104) == [101, 104]
  expect ids_at(game, :willow_pool) == [] and game.season == 2
}

test "a brood is two or three ducklings, and goes no further than the next pond" {
  game = nesting()
  expect game.can_settle([100, 101], :home) and game.can_settle([100, 101, 102], :willow_pool)
  expect not game.can_settle([100, 101], :reed_marsh)
  expect not game.can_settle([100, 100], :home) and not game.can_settle([100, 0], :home)
  expect not game.can_settle([100, 101, 102, 103], :home)
}

test "letting a clutch go takes one season" {
  var game = nesting()
  game.release()
  game.release()
  expect game.season == 2 and ids_at(game, :home) == [0, 1]
}
