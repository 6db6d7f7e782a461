// What the page does with a save that it can't use.
import json
import test_tabs { css }
import ./helpers { click_each, open_game }
import ./rules/fixtures { dancer, two_ponds, valley_of }
import ./rules/ring { Pair }

with test_tabs

test "a saved game that breaks the rules is set aside" {
  var saved = valley_of(two_ponds)
  saved.court(:home, Pair { first: dancer(1, "bbbb"), second: dancer(2, "bbss") })
  tab = open_game(saved)
  expect tab.texts(css("#step-title")) == ["Mabel and Otto’s clutch"]

  // Fussy ducks would never have made this nest.
  tab.store(:local, "valley", each(json.encode(saved).replace("choosy", "fussy"), "nonsense"))
  tab.reload()
  expect tab.texts(css(".duck .name")) == ["Pip", "Mabel", "Otto", "Wren"]
}

test "a saved game whose ducks or seasons are misnumbered is set aside" {
  (sound, damaged) = each(
    (`"id":2`, `"id":1`),
    (`"hatched":100`, `"hatched":2`),
    (`"season":1`, `"season":-3`),
    (`"season":1`, `"season":9223372036854775807`),
  )
  saved = valley_of(two_ponds)
  tab = open_game(saved)
  tab.store(:local, "valley", json.encode(saved).replace(sound, damaged))
  tab.reload()
  expect tab.texts(css("#season, .duck .name")) == ["Season 1", "Pip", "Mabel", "Otto", "Wren"]
}

test "the player is told of a save that can't be read, and it's kept when they play on" {
  tab = open_game(valley_of(two_ponds))
  expect tab.count(css("aside [role=alert]")) == 0
  tab.store(:local, "valley", "nonsense")
  tab.reload()
  expect tab.texts(css("aside [role=alert]"))
    == ["Your saved valley couldn’t be read, so this is a new one."]

  click_each(tab, ["Pip", "Otto", "Hatch their clutch"])
  expect tab.count(css("aside [role=alert]")) == 0
  expect tab.stored(:local, "valley.unread") == "nonsense"
}
