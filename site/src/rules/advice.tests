import ./fixtures { completed_valley, ring_of }

fn advice_for(ponds: [Str], has_won: Bool = false) -> Advice {
  advise(ring_of(ponds), :choosy, 1, has_won)
}

const twins = "bbbb bbbb"

test "the advice is to settle, then to mend, and then to part the ends" {
  expect advice_for(["", "", twins, twins]) == :settle(:home, :alder_tarn)
  expect advice_for(["ssss", twins, twins, twins, twins, twins, twins])
    == :mend(:reed_marsh, :west_end)
  expect advice_for([twins, twins, twins, twins, twins, "ssss", "ssss"])
    == :mend(:alder_tarn, :lily_mere)
  expect advice_for([twins; 7]) == :part_ends(:west_end)
  expect advice_for(["bbss", twins, twins, twins, twins, twins, "wwbb"], has_won: true) == :complete
}

test "a pond with no willing pair is restocked, unless there's none anywhere" {
  expect advice_for(["", "", "bbbb ssss", twins, twins])
    == :restock(:home, :willow_pool, :willow_pool)
  expect advice_for(["", "", "", "bbbb sssss"]) == :stuck
}

test "a valley with no pair is told the least number that would give any pond one" {
  expect advice_for(["", "", "", "bbbb ssss"]) == :allow_more(:smitten)
  expect advice_for(["", "", "", "bbbb ssss", "bbbb bsss"], has_won: each(false, true))
    == :allow_more(:easygoing)
}

test "a ring that has never won must last the season, and that takes a pair" {
  expect advice_for(["bbss", twins, twins, twins, twins, twins, "wwbb"])
    == :nest_anywhere(:reed_marsh)

  (home, advised) = each(("bbbb bsss", Advice.allow_more(:easygoing)), ("bbbb sssss", Advice.stuck))
  ponds = ["bbss", "bbbb", "bbbb", home, "bbbb", "bbbb", "wwbb"]
  expect advice_for(ponds) == advised and advice_for(ponds, has_won: true) == :complete
}

test "following the advice completes the ring" (seed: u32, temperament: Temperament) {
  game = completed_valley(seed, temperament)
  expect game.completed_in == game.season - 1 and game.ring.is_complete(temperament)
  ids = Place.all.flat_map(pond => game.ring.ducks(pond).map(resident => resident.id))
  expect Set.of(ids).size == ids.size
}
