import ../fixtures { after_idle_season, any_turn, dancer, initials_of, ring_of, valley_of }

test "a welcome visitor leaves a blended duckling in the pond that it visits" (seed: u32) {
  game = after_idle_season(["", "", "", "bbbb bbbb", "bbss"], seed: seed)
  [visit] = game.last_visits() else panic("two ponds exchange one visitor")
  [duckling] = visit.ducklings else panic("a visitor leaves one duckling")
  expect game.ring.ducks(visit.to).last() == duckling
  expect game.ring.ducks(visit.from).has(visit.pair.first)
  expect duckling.differences(dancer(0, "bbbb")) + duckling.differences(dancer(2, "bbss")) == 2
}

test "the two ends visit each other, and a refused visitor changes nothing" (seed: u32) {
  ponds = ["bbbb", "", "", "wwww wwww", "", "", "bsss"]
  game = after_idle_season(ponds, seed: seed)
  expect game.last_visits().map(visit => visit.is_refusal()) == [true]
  expect game.ring == ring_of(ponds)
}

test "three visitors fly in a full valley, and never crowd out a new brood" (seed: u32) {
  var game = valley_of(["bbbb bbbb bbbb bbbb bbbb"; 7], seed: seed)
  game.court(:west_end, Pair { first: dancer(0, "bbbb"), second: dancer(1, "bbbb") })
  game.settle([100, 101, 102], :reed_marsh)
  expect game.last_visits().size == 3
  expect [100, 101, 102].all(id => ids_at(game, :reed_marsh).has(id))
}

// Each of last season's visits, as the ids of the visitor and its host.
fn visiting_ids(game: Valley) -> List<(Size, Size)> {
  game.last_visits().map(visit => (visit.pair.first.id, visit.pair.second.id))
}

// Home Pond is full, and its ducks' ids are 2 to 6.
const crowded_home = ["", "", "bbbb bbbb", "bbbb bbbb bbbb bbbb bbbb", "bbbb bbbb"]

test "the eldest duck stands in for a visitor that has flown off to make room" {
  // Duck 2 was to make the second visit, but the first one's duckling took its place.
  game = after_idle_season(crowded_home, seed: 7)
  expect ids_at(game, :home) == [3, 4, 5, 6, 105]
  expect visiting_ids(game) == [(8, 6), (3, 0)]
}

test "a duck that has flown off is neither the next visitor nor the next host" {
  game = after_idle_season(crowded_home, seed: u32(each(0..100)))
  [first, second] = game.last_visits() else panic("three ponds exchange two visitors")
  if first.to == :home {
    expect second.pair.first.id != 2 and second.pair.second.id != 2
  }
}

test "a clutch, and a visitor's duckling, take after both parents" {
  var hatched = Set<Text>(), left = Set<Text>()
  for seed in 0..60 {
    game = after_idle_season(["", "", "", "bbbb bbss"], seed: u32(seed))
    for duckling in game.notebook[0].ducklings[..2] { hatched.add(initials_of(duckling.routine)) }
    for visit in after_idle_season(["", "", "", "bbbb bbbb", "bbss"], seed: u32(seed))
        .last_visits() {
      left.add("{visit.to.name} {initials_of(visit.ducklings[0].routine)}")
    }
  }

  blends: List<Text> = ["bbbb", "bbbs", "bbsb", "bbss"]
  expect hatched == Set.of(blends)
  expect left == Set.of(blends.flat_map(blend => ["home {blend}", "alder_tarn {blend}"]))
}

test "last season's visits are just those that were noted as it ended" (seed: u32) {
  var game = Valley(seed, :choosy), rng = random.new(seed), latest = List<Encounter>()
  for _ in 0..16 {
    (season, noted) = (game.season, game.notebook.size)
    game.play(any_turn(game, edit rng))
    if game.season > season { latest = game.notebook[noted..] }
    expect game.last_visits() == latest
  }
}
