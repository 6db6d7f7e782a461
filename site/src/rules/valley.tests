import ./fixtures { any_turn, dancer, valley_of }

// A valley whose only two ducks have nested at home. Their ducklings' ids are 100 to 104.
fn nesting() -> Valley {
  var game = valley_of(["", "", "", "bbbb bbss"])
  game.court(:home, Pair { first: dancer(0, "bbbb"), second: dancer(1, "bbss") })
  game
}

fn ids_at(game: Valley, place: Place) -> List<Size> {
  game.ring.ducks(place).map(resident => resident.id)
}

test "a new valley has a willing pair at home" (seed: u32, temperament: Temperament) {
  game = Valley(seed, temperament)
  founders = game.ring.ducks(:home)
  expect will_pair(founders[0], founders[2], temperament)
  expect Place.all.map(pond => game.ring.ducks(pond).size) == [0, 0, 0, 4, 0, 0, 0]
}

test "in any game, each duck has its own id, and saving changes nothing" (
  seed: u32,
  temperament: Temperament,
) {
  var game = Valley(seed, temperament), rng = random.new(seed)
  for _ in 0..30 { game.play(any_turn(game, edit rng)) }
  var reloaded = json.decode<Valley>(json.encode(game))
  for _ in 0..30 {
    turn = any_turn(game, edit rng)
    game.play(turn)
    reloaded.play(turn)
  }

  expect reloaded == game

  // The four founders come first.
  ids = game.notebook.flat_map(entry => entry.ducklings.map(duckling => duckling.id))
  expect ids == List.filled_by(ids.size, at => 4 + at)
}

// Changes one of the numbers in a save, as a slip of the hand might.
fn with_number_changed(save: Str, number: Int, edit rng: Rng) -> Text {
  var parts: List<Text> = save.split(':').list().map(part => "{part}")
  numeric = List.filled_by(parts.size, at => at).filter(at => parts[at][0].is_digit())
  at = rng.choice(numeric) else panic("a save has numbers")
  parts[at] = "{number}{parts[at][parts[at].bytes.skip(0, digits)..]}"
  parts.join(":")
}

const digits = ascii_set("0123456789")

test "any save that's accepted has seasons that count up, and ducks that can be told apart" (
  seed: u32,
) {
  var original = Valley(seed, :choosy), rng = random.new(seed)
  for _ in 0..rng.below(8) { original.play(any_turn(original, edit rng)) }
  save = with_number_changed(json.encode(original), rng.between(-2, 20), edit rng)
  var game = json.try_decode<Valley>(save) else return
  for _ in 0..6 {
    ids = Place.all.flat_map(pond => ids_at(game, pond))
      + (game.nest?.ducklings else []).map(duckling => duckling.id)
    expect Set.of(ids).size == ids.size
    expect 1 <= game.season <= 1 + game.notebook.size
    game.play(any_turn(game, edit rng))
  }
}
