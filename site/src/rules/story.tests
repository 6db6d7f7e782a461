import ./fixtures { after_short_game, names_of, ring_of }

fn gap_in(ponds: Ring) -> Int? { gap_of(ponds)?.pair.differences() }

test "the short game has no gap at the start, and then 1, 0, 2, 3, 3 and 4" {
  expect after_short_game().past_ponds().map(gap_in) == [none, 1, 0, 2, 3, 3, 4]
}

test "the gap is between the outermost settled ponds, whatever lies between them" {
  gap = gap_of(ring_of(["", "wwww bbbb", "ssss", "", "ssss bsss"])) else panic("three are settled")
  expect (gap.west, gap.east, gap.pair.differences()) == (:reed_marsh, :alder_tarn, 3)
  expect gap_of(ring_of(["", "", "", "bbbb ssss"])) is none and gap_of(Ring()) is none
}

test "in season 3 of the short game, Pip and Mabel fly off and one link is made" {
  seasons = after_short_game().past_ponds()
  expect Place.all.map(pond => names_of(flown_off(seasons[2], seasons[3], pond)))
    == ["", "", "", "Pip Mabel", "", "", ""]
  expect Place.all.map(pond => link_change(seasons[2], seasons[3], pond, :choosy, :choosy))
    == [none, :made, none, none, none, none, none]
}

test "a link is made or broken only if it holds at one time and not the other" {
  before = ring_of(["bbbb", "bbbb", "ssss", "ssss", "", "", "bbbb"])
  after = ring_of(["bbbb", "ssss", "ssss", "ssss", "wwww", "", "wwww"])
  expect Place.all.map(pond => link_change(before, after, pond, :choosy, :choosy))
    == [:broken, :made, none, none, none, none, :broken]
}

test "a change of temperament alone can make or break a link" {
  ponds = ring_of(["bbbb", "bbss"])
  expect Temperament.all.map(now => link_change(ponds, ponds, :west_end, :choosy, now))
    == [:broken, none, none, none]
  expect link_change(ponds, ponds, :west_end, :fussy, :choosy) == :made
}

test "the stretches cover every season in turn, each with its own temperament" (
  temperaments: List<Temperament>,
) {
  var spelled = List<Temperament>()
  for stretch in stretches_of(temperaments) {
    expect stretch.from == spelled.size and spelled.last() != stretch.temperament
    spelled.grow_by(stretch.until - stretch.from, stretch.temperament)
  }

  expect spelled == temperaments
}
