import ./fixtures { dancer, valley_of }

test "the forecast warns when the duck that holds a link is about to be displaced" {
  game = valley_of(["", "ssss", "bbbs wwww wwww wwww wwww", "bbbb"])
  brood = [dancer(20, "ssss"), dancer(21, "ssss"), dancer(22, "ssss")]
  expect consequences(game, brood, :willow_pool) == [
    "Mabel, Otto and Wren will fly off to make room.",
    "This links Reed Marsh and Willow Pool.",
    "This leaves Willow Pool and Home Pond with no link.",
  ]
  expect consequences(game, brood, :reed_marsh) == []
}

test "parting the two ends is told as good news" {
  game = valley_of(["ssss"])
  expect consequences(game, [dancer(8, "bbbb"), dancer(9, "bbbs")], :east_end)
    == ["This makes the two ends strangers, unless a visitor undoes it."]
}

test "the forecast warns of a brood that would settle an empty pond as strangers" {
  game = valley_of(["", "", "", "bbbb"])
  expect consequences(game, [dancer(8, "ssss"), dancer(9, "ssss")], :alder_tarn)
    == ["This leaves Home Pond and Alder Tarn with no link."]
}
