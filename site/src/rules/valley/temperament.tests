import ../fixtures {
  after_short_game, any_turn_or_change, pair_named, save_before_changes, valley_of,
}

test "a save from before changes still opens, and changing there and back leaves it as it was" {
  var game = json.decode<Valley>(save_before_changes)
  expect game == after_short_game(seasons: 3)
  for chosen in [Temperament.smitten, :fussy, :choosy] {
    game.change_temperament(chosen)
    game = json.decode<Valley>(json.encode(game))
    expect game.temperament == chosen
  }

  expect json.encode(game) == save_before_changes
}

test "there's no change while a clutch is waiting" {
  var game = nesting()
  game.play(:change(each(Temperament.all)))
  expect game == nesting()
}

test "a willing pair hatches the same clutch after any changes and refusals" (
  seed: u32,
  changes: List<Temperament>,
) {
  var plain = valley_of(["", "", "", "bbbb bbbs wwwwww"], seed: seed), changed = copy plain
  for chosen in changes {
    changed.change_temperament(chosen)
    changed.court(:home, pair_named(plain, "Pip Otto"))
  }

  expect changed.ring == plain.ring and changed.season == 1
  pair = pair_named(plain, "Pip Mabel")
  plain.court(:home, pair)
  changed.court(:home, pair)
  expect plain.nest is not none and changed.nest?.ducklings == plain.nest?.ducklings
}

test "a refusal that's repeated after a change is noted once, and the two may yet pair" {
  var game = valley_of(["", "", "", "bbbb bsss"])
  for chosen in [Temperament.choosy, :fussy, :easygoing] {
    game.change_temperament(chosen)
    game.court(:home, pair_named(game, each("Pip Mabel", "Mabel Pip")))
  }

  expect game.notebook.map(entry => (entry.is_refusal(), game.temperament_of(entry).allowed))
    == [(true, 2), (false, 3)]
}

test "each courtship and visit goes by the number of its time, and keeps it in a save" (
  seed: u32,
  first: Temperament,
) {
  var game = Valley(seed, first), rng = random.new(seed)
  var present = first, went_by = List<Temperament>()
  for _ in 0..40 {
    turn = any_turn_or_change(game, edit rng)
    if turn is :change(chosen) and game.nest is none { present = chosen }
    game.play(turn)
    expect game.temperament == present
    for entry in game.notebook[went_by.size..] {
      expect entry.is_refusal() == (entry.pair.differences() > present.allowed)
      went_by.push(present)
    }
  }

  reloaded = json.decode<Valley>(json.encode(game))
  expect reloaded == game
  expect reloaded.notebook.map(entry => reloaded.temperament_of(entry)) == went_by
}

test "a save can't be read if a courtship broke the rule of its time" {
  var game = valley_of(["", "", "", "bbbb bsss"])
  for chosen in [Temperament.choosy, :easygoing] {
    game.change_temperament(chosen)
    game.court(:home, pair_named(game, "Pip Mabel"))
  }

  if each(false, true) { game.release() }
  (sound, damaged) = each(
    (`"changed_from":"choosy"`, `"changed_from":"smitten"`),
    (`"changed_to":"easygoing"`, `"changed_to":"fussy"`),
  )
  save = json.encode(game)
  expect json.try_decode<Valley>(save) == game
  expect json.try_decode<Valley>(save.replace(sound, damaged)) is none
}
