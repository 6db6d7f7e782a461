import random
import ./duck { Temperament }
import ./fixtures {
  after_short_game, any_turn, any_turn_or_change, names_of, play_short_game, save_before_history,
  valley_of,
}
import ./ring { Pair }
import ./valley { Valley }

test "the short game's ponds are replayed from the start" {
  seasons = after_short_game().past_ponds()
  expect seasons.size == 7
  expect Place.all.map(pond => names_of(seasons[0].ducks(pond)))
    == ["", "", "", "Pip Mabel Otto Wren", "", "", ""]
  expect names_of(seasons[3].ducks(:home)) == "Otto Wren Nell Uma Vetch"
}

test "each season is replayed as it stood when it ended, however play goes on" (
  seed: u32,
  temperament: Temperament,
) {
  var game = Valley(seed, temperament), rng = random.new(seed)
  var seen: List<Ring> = [game.ring]
  for turn in 0..40 {
    game.play(any_turn(game, edit rng))
    if game.season > seen.size { seen.push(game.ring) }
    if turn == 20 { game = json.decode<Valley>(json.encode(game)) }
    expect game.past_ponds() == seen
  }
}

test "each season keeps the temperament that it ended with, whatever changes follow" (
  seed: u32,
  first: Temperament,
  is_carried_on: Bool,
) {
  var game = if is_carried_on {
    json.decode<Valley>(save_before_history)
  } else {
    Valley(seed, first)
  }

  var rng = random.new(seed)
  var seen: List<Temperament> = [game.temperament]
  for turn in 0..30 {
    season = game.season
    game.play(any_turn_or_change(game, edit rng))
    if game.season > season { seen.push(game.temperament) }
    if turn == 15 { game = json.decode<Valley>(json.encode(game)) }
    expect game.past_temperaments() == seen
  }
}

test "a save with no history begins one with its ponds as saved, even while a clutch waits" {
  var game = json.decode<Valley>(save_before_history)
  whole = after_short_game()
  if each(false, true) {
    game.court(:reed_marsh, fixtures.pair_named(game, "Puck Rue"))
  }

  expect game.history().first_season == 4 and game.past_ponds() == whole.past_ponds()[4..5]
  play_short_game(edit game, 6)
  expect game.history().first_season == 4 and game.past_ponds() == whole.past_ponds()[4..]
  expect game.notebook == whole.notebook
}

test "a save whose history doesn't lead to its ponds can't be read" {
  (sound, damaged) = each(
    (`"first_season":0`, `"first_season":1`),
    (`"first_season":0`, `"first_season":9223372036854775807`),
    (`"nest_at":0`, `"nest_at":72057594037927936`),
    (`"visits":1`, `"visits":99`),
    (`"pond":"willow_pool"`, `"pond":"alder_tarn"`),
    (`"kept":[6,7,8]`, `"kept":[6,7]`),
  )
  save = json.encode(after_short_game(seasons: 1))
  expect json.try_decode<Valley>(save) is not none
  expect json.try_decode<Valley>(save.replace(sound, damaged)) is none
}

// The notebook is at its smallest with the shortest routines, no refusals and few visitors.
test "history makes a save of 100 seasons or more a fifth larger at most" {
  set_time_limit(120s)
  ponds = each(["", "", "", "bbbb bbbb", "", "", ""], ["bbbb bbbb bbbb bbbb bbbb"; 7])
  is_changing = each(false, true)
  var game = valley_of(ponds)
  for _ in 0..each(100, 1000) {
    if is_changing {
      game.change_temperament(if game.season % 2 == 0 { :easygoing } else { :smitten })
    }

    residents = copy game.ring.ducks(:home)
    game.court(:home, Pair { first: residents[0], second: residents[1] })
    nest = copy game.nest else panic("the two eldest are close")
    game.settle(nest.ducklings[..2].map(duckling => duckling.id), :home)
  }

  save = json.encode(game)
  (without_history, some(_)) = save.cut_text(`,"recorded":`) else panic("there's a history")
  expect 5 * save.size <= 6 * without_history.size
}
