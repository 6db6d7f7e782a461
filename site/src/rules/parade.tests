import random
import ./fixtures { after_short_game, names_of, ring_of }

test "the short game's row has seven ducks, each willing with the next" {
  row = parade(after_short_game().ring, :choosy) else panic("the ring is complete")
  ducks = row.flat_map(stop => stop.ducks())
  expect ducks.size == 7
  for at in 1..7 { expect ducks[at - 1].differences(ducks[at]) <= 2 }
}

test "a pond shows two ducks only where one won't do, and a broken chain has no row" {
  ponds = ring_of(["bbbb", "bbbb", "bbbb", "ssss bbbb", "ssss", "ssss", "ssss"])
  expect parade(ponds, :choosy)?.map(stop => names_of(stop.ducks())).join(", ")
    == "Pip, Mabel, Otto, Basil Wren, Dot, Fern, Gus"
  expect parade(ponds, :smitten)?.flat_map(stop => stop.ducks()).size == 7
  expect parade(ring_of(["bbbb", "bbbb", "bbbb", "bbbb", "ssss", "ssss", "ssss"]), :choosy) is none
  expect parade(ring_of(["bbbb", "bbbb", "", "bbbb", "bbbb", "bbbb", "bbbb"]), :choosy) is none
}

// Tries every way on from a pond, given the duck across the link to its west.
fn fewest_ducks(ponds: Ring, at: Int, across: Duck?) -> Int? {
  if at == 7 { return 0 }
  residents = ponds.ducks(Place.all[at])
  willing = residents.filter(west => across is not some(other) or other.differences(west) <= 1)
  if willing.is_empty() { return none }
  residents
    .filter_map(
      east => (try fewest_ducks(ponds, at + 1, east)) + if willing.has(east) { 1 } else { 2 }
    )
    .min()
}

test "the row is as short as any that can be found by trying them all" (seed: u32) {
  var rng = random.new(seed)
  routines: List<Text> = ["bbbb", "bbbs", "bbss", "bsss", "ssss", "wwww"]
  texts = List.filled_by(7, _ => rng.sample(routines, rng.between(2, 3)).join(" "))
  ponds = ring_of(texts.map(text => text[..]))
  expect parade(ponds, :fussy)?.flat_map(stop => stop.ducks()).size == fewest_ducks(ponds, 0, none)
}
