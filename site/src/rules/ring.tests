import ./fixtures { dancer, ring_of }

test "one willing pair among many links two ponds" {
  ponds = ring_of(["bbbb bbbs wwww", "ssssss bsss"])
  closest = Pair { first: dancer(1, "bbbs"), second: dancer(4, "bsss") }
  expect ponds.link(:west_end, :choosy) == :linked(closest)
  expect ponds.link(:west_end, :fussy) == :parted(closest)
  expect ponds.link(:reed_marsh, :smitten) == :unsettled
}

test "a chain of small steps is complete only if its ends are too far apart to pair" {
  ponds = ring_of(["bbbb", "bbbb", "bbbs", "bbbs", "bbss", "bbss", "bsss"])
  expect ponds.is_complete(:fussy) and ponds.is_complete(:choosy)
  expect not ponds.is_complete(:easygoing)
}

test "a gap, a break or one willing duck at an end spoils the ring" {
  expect not Ring().is_complete(:choosy)
  expect not ring_of(["bbbb", "bbbb", "", "bbbs", "bbss", "bbss", "bsss"]).is_complete(:choosy)
  expect not ring_of(["bbbb", "bbbb", "wwww", "bbbs", "bbss", "bbss", "bsss"]).is_complete(:choosy)
  expect not ring_of(["bbbb", "bbbb", "bbbs", "bbbs", "bbss", "bbss", "bsss bbss"])
    .is_complete(:choosy)
}

test "the eldest make room for newcomers" {
  var ponds = ring_of(["bbbb bbbb bbbb bbbb"])
  ponds.admit(:west_end, [dancer(7, "ssss"), dancer(8, "ssss"), dancer(9, "ssss")])
  expect ponds.ducks(:west_end).map(resident => resident.id) == [2, 3, 7, 8, 9]
}

test "a link's strength counts every willing pair, up to all twenty-five" {
  // The western ducks differ from the four eastern ones by 0, 1, 2, 4; 1, 0, 1, 3; and 4, 4, 4, 4.
  ponds = ring_of(["bbbb bbbs wwww", "bbbb bbbs bbss ssss"])
  expect Temperament.all.map(temperament => ponds.link_strength(:west_end, temperament))
    == [5, 6, 7, 12]
  expect ponds.link_strength(:reed_marsh, :smitten) == 0
  expect ring_of(["bbbb bbbb bbbb bbbb bbbb"; 7]).link_strength(:east_end, :fussy) == 25
}
