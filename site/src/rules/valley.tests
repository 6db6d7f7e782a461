import ./fixtures {
  after_idle_season, after_short_game, any_turn, any_turn_or_change, dancer, initials_of,
  pair_named, ring_of, save_before_changes, valley_of,
}

// A valley whose only two ducks have nested at home. Their ducklings' ids are 100 to 104.
fn nesting() -> Valley {
  var game = valley_of(["", "", "", "bbbb bbss"])
  game.court(:home, Pair { first: dancer(0, "bbbb"), second: dancer(1, "bbss") })
  game
}

fn ids_at(game: Valley, place: Place) -> List<Size> {
  game.ring.ducks(place).map(resident => resident.id)
}

test "a new valley has a willing pair at home" (seed: u32, temperament: Temperament) {
  game = Valley(seed, temperament)
  founders = game.ring.ducks(:home)
  expect will_pair(founders[0], founders[2], temperament)
  expect Place.all.map(pond => game.ring.ducks(pond).size) == [0, 0, 0, 4, 0, 0, 0]
}

test "a refusal is noted once however often it's tried, in either order, and makes no nest" {
  var game = valley_of(["", "", "", "bbbb bsss"])
  pair = Pair { first: dancer(0, "bbbb"), second: dancer(1, "bsss") }
  game.court(:home, pair)
  game.court(:home, pair)
  game.court(:home, Pair { first: pair.second, second: pair.first })
  expect game.nest is none
  expect game.notebook == [Encounter { season: 1, from: :home, to: :home, pair, ducklings: [] }]
}

test "a refusal is noted afresh with another partner, or in another season" {
  var game = valley_of(["", "", "", "bbbb bbbb ssss"])
  [pip, mabel, otto] = copy game.ring.ducks(:home) else panic("home has three ducks")
  for (first, second) in [(pip, otto), (otto, mabel), (pip, mabel)] {
    game.court(:home, Pair { first, second })
  }

  game.release()
  game.court(:home, Pair { first: otto, second: pip })
  expect game.notebook.map(entry => (entry.season, entry.pair.first.id, entry.pair.second.id))
    == [(1, 0, 2), (1, 2, 1), (1, 0, 1), (2, 2, 0)]
}

test "a duck can't nest with itself, or with one from another pond" {
  var game = valley_of(["", "", "bbbb", "bbbb"])
  game.court(:home, Pair { first: dancer(1, "bbbb"), second: dancer(each(0, 1), "bbbb") })
  expect game.nest is none and game.notebook.is_empty()
}

test "just the chosen ducklings move, and only once" {
  var game = nesting()
  game.settle([104, 101], :alder_tarn)
  game.settle([104, 101], :willow_pool)
  expect ids_at(game, :alder_tarn).filter(id => id <= 104) == [101, 104]
  expect ids_at(game, :willow_pool) == [] and game.season == 2
}

test "a brood is two or three ducklings, and goes no further than the next pond" {
  game = nesting()
  expect game.can_settle([100, 101], :home) and game.can_settle([100, 101, 102], :willow_pool)
  expect not game.can_settle([100, 101], :reed_marsh)
  expect not game.can_settle([100, 100], :home) and not game.can_settle([100, 0], :home)
  expect not game.can_settle([100, 101, 102, 103], :home)
}

test "letting a clutch go takes one season" {
  var game = nesting()
  game.release()
  game.release()
  expect game.season == 2 and ids_at(game, :home) == [0, 1]
}

test "a welcome visitor leaves a blended duckling in the pond that it visits" (seed: u32) {
  game = after_idle_season(["", "", "", "bbbb bbbb", "bbss"], seed: seed)
  [visit] = game.last_visits() else panic("two ponds exchange one visitor")
  [duckling] = visit.ducklings else panic("a visitor leaves one duckling")
  expect game.ring.ducks(visit.to).last() == duckling
  expect game.ring.ducks(visit.from).has(visit.pair.first)
  expect duckling.differences(dancer(0, "bbbb")) + duckling.differences(dancer(2, "bbss")) == 2
}

test "the two ends visit each other, and a refused visitor changes nothing" (seed: u32) {
  ponds = ["bbbb", "", "", "wwww wwww", "", "", "bsss"]
  game = after_idle_season(ponds, seed: seed)
  expect game.last_visits().map(visit => visit.is_refusal()) == [true]
  expect game.ring == ring_of(ponds)
}

test "three visitors fly in a full valley, and never crowd out a new brood" (seed: u32) {
  var game = valley_of(["bbbb bbbb bbbb bbbb bbbb"; 7], seed: seed)
  game.court(:west_end, Pair { first: dancer(0, "bbbb"), second: dancer(1, "bbbb") })
  game.settle([100, 101, 102], :reed_marsh)
  expect game.last_visits().size == 3
  expect [100, 101, 102].all(id => ids_at(game, :reed_marsh).has(id))
}

// Each of last season's visits, as the ids of the visitor and its host.
fn visiting_ids(game: Valley) -> List<(Size, Size)> {
  game.last_visits().map(visit => (visit.pair.first.id, visit.pair.second.id))
}

// Home Pond is full, and its ducks' ids are 2 to 6.
const crowded_home = ["", "", "bbbb bbbb", "bbbb bbbb bbbb bbbb bbbb", "bbbb bbbb"]

test "the eldest duck stands in for a visitor that has flown off to make room" {
  // Duck 2 was to make the second visit, but the first one's duckling took its place.
  game = after_idle_season(crowded_home, seed: 7)
  expect ids_at(game, :home) == [3, 4, 5, 6, 105]
  expect visiting_ids(game) == [(8, 6), (3, 0)]
}

test "a duck that has flown off is neither the next visitor nor the next host" {
  game = after_idle_season(crowded_home, seed: u32(each(0..100)))
  [first, second] = game.last_visits() else panic("three ponds exchange two visitors")
  if first.to == :home {
    expect second.pair.first.id != 2 and second.pair.second.id != 2
  }
}

test "a clutch, and a visitor's duckling, take after both parents" {
  var hatched = Set<Text>(), left = Set<Text>()
  for seed in 0..60 {
    game = after_idle_season(["", "", "", "bbbb bbss"], seed: u32(seed))
    for duckling in game.notebook[0].ducklings[..2] { hatched.add(initials_of(duckling.routine)) }
    for visit in after_idle_season(["", "", "", "bbbb bbbb", "bbss"], seed: u32(seed))
        .last_visits() {
      left.add("{visit.to.name} {initials_of(visit.ducklings[0].routine)}")
    }
  }

  blends: List<Text> = ["bbbb", "bbbs", "bbsb", "bbss"]
  expect hatched == Set.of(blends)
  expect left == Set.of(blends.flat_map(blend => ["home {blend}", "alder_tarn {blend}"]))
}

test "in any game, each duck has its own id, and saving changes nothing" (
  seed: u32,
  temperament: Temperament,
) {
  var game = Valley(seed, temperament), rng = random.new(seed)
  for _ in 0..30 { game.play(any_turn(game, edit rng)) }
  var reloaded = json.decode<Valley>(json.encode(game))
  for _ in 0..30 {
    turn = any_turn(game, edit rng)
    game.play(turn)
    reloaded.play(turn)
  }

  expect reloaded == game

  // The four founders come first.
  ids = game.notebook.flat_map(entry => entry.ducklings.map(duckling => duckling.id))
  expect ids == List.filled_by(ids.size, at => 4 + at)
}

test "last season's visits are just those that were noted as it ended" (seed: u32) {
  var game = Valley(seed, :choosy), rng = random.new(seed), latest = List<Encounter>()
  for _ in 0..16 {
    (season, noted) = (game.season, game.notebook.size)
    game.play(any_turn(game, edit rng))
    if game.season > season { latest = game.notebook[noted..] }
    expect game.last_visits() == latest
  }
}

// Changes one of the numbers in a save, as a slip of the hand might.
fn with_number_changed(save: Str, number: Int, edit rng: Rng) -> Text {
  var parts: List<Text> = save.split(':').list().map(part => "{part}")
  numeric = List.filled_by(parts.size, at => at).filter(at => parts[at][0].is_digit())
  at = rng.choice(numeric) else panic("a save has numbers")
  parts[at] = "{number}{parts[at][parts[at].bytes.skip(0, digits)..]}"
  parts.join(":")
}

const digits = ascii_set("0123456789")

test "any save that's accepted has seasons that count up, and ducks that can be told apart" (
  seed: u32,
) {
  var original = Valley(seed, :choosy), rng = random.new(seed)
  for _ in 0..rng.below(8) { original.play(any_turn(original, edit rng)) }
  save = with_number_changed(json.encode(original), rng.between(-2, 20), edit rng)
  var game = json.try_decode<Valley>(save) else return
  for _ in 0..6 {
    ids = Place.all.flat_map(pond => ids_at(game, pond))
      + (game.nest?.ducklings else []).map(duckling => duckling.id)
    expect Set.of(ids).size == ids.size
    expect 1 <= game.season <= 1 + game.notebook.size
    game.play(any_turn(game, edit rng))
  }
}

test "a save from before changes still opens, and changing there and back leaves it as it was" {
  var game = json.decode<Valley>(save_before_changes)
  expect game == after_short_game(seasons: 3)
  for chosen in [Temperament.smitten, :fussy, :choosy] {
    game.change_temperament(chosen)
    game = json.decode<Valley>(json.encode(game))
    expect game.temperament == chosen
  }

  expect json.encode(game) == save_before_changes
}

test "there's no change while a clutch is waiting" {
  var game = nesting()
  game.play(:change(each(Temperament.all)))
  expect game == nesting()
}

test "a willing pair hatches the same clutch after any changes and refusals" (
  seed: u32,
  changes: List<Temperament>,
) {
  var plain = valley_of(["", "", "", "bbbb bbbs wwwwww"], seed: seed), changed = copy plain
  for chosen in changes {
    changed.change_temperament(chosen)
    changed.court(:home, pair_named(plain, "Pip Otto"))
  }

  expect changed.ring == plain.ring and changed.season == 1
  pair = pair_named(plain, "Pip Mabel")
  plain.court(:home, pair)
  changed.court(:home, pair)
  expect plain.nest is not none and changed.nest?.ducklings == plain.nest?.ducklings
}

test "a refusal that's repeated after a change is noted once, and the two may yet pair" {
  var game = valley_of(["", "", "", "bbbb bsss"])
  for chosen in [Temperament.choosy, :fussy, :easygoing] {
    game.change_temperament(chosen)
    game.court(:home, pair_named(game, each("Pip Mabel", "Mabel Pip")))
  }

  expect game.notebook.map(entry => (entry.is_refusal(), game.temperament_of(entry).allowed))
    == [(true, 2), (false, 3)]
}

test "each courtship and visit goes by the number of its time, and keeps it in a save" (
  seed: u32,
  first: Temperament,
) {
  var game = Valley(seed, first), rng = random.new(seed)
  var present = first, went_by = List<Temperament>()
  for _ in 0..40 {
    turn = any_turn_or_change(game, edit rng)
    if turn is :change(chosen) and game.nest is none { present = chosen }
    game.play(turn)
    expect game.temperament == present
    for entry in game.notebook[went_by.size..] {
      expect entry.is_refusal() == (entry.pair.differences() > present.allowed)
      went_by.push(present)
    }
  }

  reloaded = json.decode<Valley>(json.encode(game))
  expect reloaded == game
  expect reloaded.notebook.map(entry => reloaded.temperament_of(entry)) == went_by
}

test "a save can't be read if a courtship broke the rule of its time" {
  var game = valley_of(["", "", "", "bbbb bsss"])
  for chosen in [Temperament.choosy, :easygoing] {
    game.change_temperament(chosen)
    game.court(:home, pair_named(game, "Pip Mabel"))
  }

  if each(false, true) { game.release() }
  (sound, damaged) = each(
    (`"changed_from":"choosy"`, `"changed_from":"smitten"`),
    (`"changed_to":"easygoing"`, `"changed_to":"fussy"`),
  )
  save = json.encode(game)
  expect json.try_decode<Valley>(save) == game
  expect json.try_decode<Valley>(save.replace(sound, damaged)) is none
}
