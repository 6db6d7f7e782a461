import random { Rng }
import ./advice { advise }
import ./duck { Duck, Temperament }
import ./place { Place }
import ./ring { Pair, Ring }
import ./routine { Move }
import ./valley { Turn, Valley }
import ./yardstick { distance_to, far_tip }

// Reads a routine from its moves' initials, such as "bbws".
pub fn moves(initials: Str) -> List<Move> {
  initials.bytes.map(initial => match initial {
    'b' => Move.bob
    'w' => Move.whistle
    's' => Move.splash
    else => panic("there's no such move")
  })
}

pub fn initials_of(dance: [Move]) -> Text { dance.map(move => move.name.first_bytes(1)).join("") }

pub fn dancer(id: Size, initials: Str) -> Duck { Duck { id, routine: moves(initials) } }

// Fills the ponds from west to east. Each text has a pond's routines, and ids count up from 0.
pub fn ring_of(ponds: [Str]) -> Ring {
  var filled = Ring(), id: Size = 0
  for at, pond in ponds {
    for initials in pond.words() {
      filled.admit(Place.all[at], [dancer(id, initials)])
      id += 1
    }
  }

  filled
}

// A first season with ducks in these ponds. The next duckling to hatch has the id 100.
pub fn valley_of(ponds: [Str], seed: u32 = 1, temperament: Temperament = :choosy) -> Valley {
  Valley.with_ducks(seed, temperament, ring_of(ponds), 100)
}

// Pip lives in Willow Pool. Mabel, Otto and Wren live at home.
pub const two_ponds = ["", "", "bbbbw", "bbbb bbss wsssw"]

// The two eldest ducks at home nest and their clutch is let go, so only the visitors change a pond.
pub fn let_season_pass(edit game: Valley) {
  [first, second, ..] = copy game.ring.ducks(:home) else panic("home needs two ducks")
  game.court(:home, Pair { first, second })
  game.release()
}

pub fn after_idle_season(ponds: [Str], seed: u32 = 1) -> Valley {
  var game = valley_of(ponds, seed: seed)
  let_season_pass(edit game)
  game
}

// Each temperament and the differences that it allows, written out apart from the game's own table.
pub const limits: List<(Temperament, Int)> = [
  (:fussy, 1), (:choosy, 2), (:easygoing, 3), (:smitten, 4),
]

// Plays a season as advised, choosing the ducks that differ most from the mountain's other side.
pub fn follow_advice(edit game: Valley) {
  ponds = copy game.ring
  (from, to) = advise(ponds, game.temperament, game.season, game.has_won()).route() else return
  parents = ponds.ducks(from).sorted_by(parent => -strangeness(ponds, to, parent))
  pairs = parents.flat_map(first => parents.map(second => Pair { first, second }))
  for pair in pairs { game.court(from, pair) }

  nest = copy game.nest else panic("the advice was to nest where no pair will")
  ranked = nest.ducklings.sorted_by(duckling => -strangeness(ponds, to, duckling))
  game.settle(ranked[..3].map(duckling => duckling.id), to)
}

// A game in which the advice was followed until the ring was complete.
pub fn completed_valley(seed: u32, temperament: Temperament) -> Valley {
  var game = Valley(seed, temperament)
  for _ in 0..200 {
    if game.completed_in is none { follow_advice(edit game) }
  }

  game
}

fn strangeness(ponds: Ring, destination: Place, candidate: Duck) -> Int {
  tip = far_tip(ponds, destination) else return 0
  distance_to(ponds, tip, candidate) else panic("the far tip has ducks")
}

// Takes any turn of a season that the page could offer, wise or not.
pub fn any_turn(game: Valley, edit rng: Rng) -> Turn {
  if game.nest is some(nest) {
    if rng.chance(0.2) { return :release(nest) }
    ids = rng.sample(nest.ducklings, rng.between(2, 3)).map(duckling => duckling.id)
    return :settle(nest, ids, rng.choice(nest.to.destinations()) else panic("a brood can stay"))
  }

  settled = Place.all.filter(pond => not game.ring.ducks(pond).is_empty())
  place = rng.choice(settled) else panic("home is settled")
  [first, second] = rng.sample(game.ring.ducks(place), 2) else panic("it takes two to found a pond")
  :court(place, Pair { first, second })
}

// A change may come at any time, since a tab may not have heard of another's clutch.
pub fn any_turn_or_change(game: Valley, edit rng: Rng) -> Turn {
  if rng.chance(0.3) { :change(Temperament.all[rng.below(4)]) } else { any_turn(game, edit rng) }
}

// Each season's pair, their pond, the brood, and where it settles.
pub const short_game: List<(Text, Place, Text, Place)> = [
  ("Pip Mabel", :home, "Fern Gus Hazel", :willow_pool),
  ("Wren Pip", :home, "Ivo Juno Moss", :alder_tarn),
  ("Gus Olive", :willow_pool, "Puck Rue Sage", :reed_marsh),
  ("Moss Juno", :alder_tarn, "Wilf Zia Bea", :lily_mere),
  ("Puck Rue", :reed_marsh, "Edie Flax Hob", :west_end),
  ("Wilf Zia", :lily_mere, "Lupin Midge Opal", :east_end),
]

// Any duck that lives in the valley, or that the notebook mentions.
pub fn named(game: Valley, name: Str) -> Duck {
  living = Place.all.flat_map(pond => game.ring.ducks(pond))
  noted = game.notebook.flat_map(entry => entry.ducklings + [entry.pair.first, entry.pair.second])
  (living + noted).first_where(known => known.name() == name) else panic("there's no such duck")
}

pub fn pair_named(game: Valley, names: Str) -> Pair {
  [first, second] = names.words().list() else panic("a pair is two ducks")
  Pair { first: named(game, first), second: named(game, second) }
}

pub fn names_of(ducks: [Duck]) -> Text { ducks.map(listed => listed.name()).join(" ") }

// Plays on in the short game, until this season has ended.
pub fn play_short_game(edit game: Valley, last: Int) {
  for (parents, nursery, brood, destination) in short_game[game.season - 1..last] {
    game.court(nursery, pair_named(game, parents))
    game.settle(brood.words().list().map(name => named(game, name).id), destination)
  }
}

pub fn after_short_game(seasons: Int = 6) -> Valley {
  var game = Valley(1, :choosy)
  play_short_game(edit game, seasons)
  game
}

// What the page wrote after season 4 of the short game, before it kept a history.
pub const save_before_history: Str = embed "old_saves/before_history.json"

// What the page wrote after season 3 of the short game, before a temperament could be changed.
pub const save_before_changes: Str = embed "old_saves/before_changes.json"

// Plays this many seasons at random.
pub fn play_on(edit game: Valley, seasons: Int) {
  var rng = random.new(game.seed)
  goal = game.season + seasons
  while game.season < goal { game.play(any_turn(game, edit rng)) }
}

// Both ends breed by turns, each time from their youngest, and they're too far apart to ever mix.
// So their lines grow by a duck every other season.
pub fn long_game(seasons: Int) -> Valley {
  var game = valley_of(["bbbbbbbb bbbbbbbb", "", "", "", "", "", "ssssssss ssssssss"])
  for season in 0..seasons {
    end = if season % 2 == 0 { Place.west_end } else { Place.east_end }
    [first, second, ..] = game.ring.ducks(end).reversed() else panic("an end has a pair")
    game.court(end, Pair { first, second })
    nest = copy game.nest else panic("an end's ducks dance alike")
    game.settle(nest.ducklings[..2].map(duckling => duckling.id), end)
  }

  game
}
