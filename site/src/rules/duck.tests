import ./fixtures { dancer }

test "ducks pair at exactly the allowed number of differences, and not at one more" {
  (temperament, at_limit, past_limit) = each(
    (Temperament.fussy, "bbbbs", "bbbss"),
    (Temperament.choosy, "bbss", "bsss"),
    (Temperament.easygoing, "bbbbwww", "bbbbwwww"),
    (Temperament.smitten, "ssss", "sssss"),
  )
  expect will_pair(dancer(0, "bbbb"), dancer(1, at_limit), temperament)
  expect not will_pair(dancer(0, "bbbb"), dancer(1, past_limit), temperament)
}

test "no two ducks share a name" {
  expect Set.of(List.filled_by(500, id => dancer(id, "bbbb").name())).size == 500
  expect dancer(60, "bbbb").name() == "Pip 2"
}
