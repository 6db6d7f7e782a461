// Ducks, and the one rule by which they choose a partner.
import json { Json }
import ./comparison { distance, line_up }
import ./routine { Routine }

// How many differences the ducks of a valley will put up with.
pub table Temperament | allowed: Int {
  fussy               | 1
  choosy              | 2
  easygoing           | 3
  smitten             | 4
}

pub Temperament is Json

pub data Duck { key id: Size, routine: Routine }
pub Duck is Json

const names: List<Text> = [
  "Pip", "Mabel", "Otto", "Wren", "Basil", "Dot", "Fern", "Gus", "Hazel", "Ivo", "Juno", "Kit",
  "Lark", "Moss", "Nell", "Olive", "Puck", "Quill", "Rue", "Sage", "Tansy", "Uma", "Vetch", "Wilf",
  "Yarrow", "Zia", "Arlo", "Bea", "Clove", "Dill", "Edie", "Flax", "Greta", "Hob", "Iris", "Jem",
  "Kelda", "Lupin", "Midge", "Ned", "Opal", "Posy", "Quince", "Rollo", "Sorrel", "Tuck", "Una",
  "Vida", "Wick", "Yoli", "Zeb", "Alba", "Bram", "Cress", "Dora", "Elmo", "Fig", "Gilly", "Hattie",
  "Inigo",
]

// Names go by the order of hatching, and get a number once they've all been used.
pub fn Duck.name(self) -> Text {
  (name, round) = (names[@id % names.size], @id / names.size)
  if round == 0 { name } else { "{name} {round + 1}" }
}

// Names one or more ducks, as in "Pip, Mabel and Otto".
pub fn listed(ducks: [Duck]) -> Text {
  (called, last) = (ducks.map(one => one.name()), ducks.size - 1)
  if last == 0 { called[0] } else { "{called[..last].join(", ")} and {called[last]}" }
}

pub fn Duck.differences(self, other: Duck) -> Int { distance(@routine, other.routine) }

pub fn will_pair(first: Duck, second: Duck, temperament: Temperament) -> Bool {
  first.differences(second) <= temperament.allowed
}

// What a replay marks always explains the answer, and the answer is the same whichever duck asks.
pub proof fn answers_are_fair(first: Duck, second: Duck, temperament: Temperament) {
  spec marked = line_up(first.routine, second.routine).count(beat => beat.is_difference())
  claim will_pair(first, second, temperament) == (marked <= temperament.allowed)
  claim will_pair(first, second, temperament) == will_pair(second, first, temperament)

  comparison.distance_is_mutual(first.routine, second.routine)
}
