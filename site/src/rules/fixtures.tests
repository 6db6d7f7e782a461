import ./advice { advise, distance_to, far_tip }
import ./duck { Duck, Temperament }
import ./place { Place }
import ./ring { Pair, Ring }
import ./valley { Valley }
import ./routine { Move }

// Reads a routine from its moves' initials, such as "bbws".
pub fn moves(initials: Str) -> List<Move> {
  initials.bytes.map(initial => match initial {
    'b' => Move.bob
    'w' => Move.whistle
    's' => Move.splash
    else => panic("there's no such move")
  })
}

pub fn initials_of(dance: [Move]) -> Text { dance.map(move => move.name.first_bytes(1)).join("") }

pub fn dancer(id: Size, initials: Str) -> Duck { Duck { id, routine: moves(initials) } }

// Fills the ponds from west to east. Each text has a pond's routines, and ids count up from 0.
pub fn ring_of(ponds: [Str]) -> Ring {
  var filled = Ring(), id: Size = 0
  for at, pond in ponds {
    for initials in pond.words() {
      filled.admit(Place.all[at], [dancer(id, initials)])
      id += 1
    }
  }

  filled
}

// A first season with ducks in these ponds. The next duckling to hatch has the id 100.
pub fn valley_of(ponds: [Str], seed: u32 = 1, temperament: Temperament = :choosy) -> Valley {
  Valley.with_ducks(seed, temperament, ring_of(ponds), 100)
}

// Each temperament and the differences that it allows, written out apart from the game's own table.
pub const limits: List<(Temperament, Int)> = [
  (:fussy, 1), (:choosy, 2), (:easygoing, 3), (:smitten, 4),
]

// Plays a season as advised, choosing the ducks that differ most from the mountain's other side.
pub fn follow_advice(edit game: Valley) {
  ponds = copy game.ring
  (from, to) = advise(ponds, game.temperament, game.season).route() else return
  parents = ponds.ducks(from).sorted_by(parent => -strangeness(ponds, to, parent))
  pairs = parents.flat_map(first => parents.map(second => Pair { first, second }))
  for pair in pairs { game.court(from, pair) }

  nest = copy game.nest else panic("the advice was to nest where no pair will")
  ranked = nest.ducklings.sorted_by(duckling => -strangeness(ponds, to, duckling))
  game.settle(ranked[..3].map(duckling => duckling.id), to)
}

// A game in which the advice was followed until the ring was complete.
pub fn completed_valley(seed: u32, temperament: Temperament) -> Valley {
  var game = Valley(seed, temperament)
  for _ in 0..200 {
    if game.completed_in is none { follow_advice(edit game) }
  }

  game
}

fn strangeness(ponds: Ring, destination: Place, candidate: Duck) -> Int {
  tip = far_tip(ponds, destination) else return 0
  distance_to(ponds, tip, candidate) else panic("the far tip has ducks")
}
