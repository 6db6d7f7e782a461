import json
import test_tabs { TestColor, css, wait }
import ./art/point { at }
import ./helpers { chosen_ducks, click_each, click_map, map_color, open_game, press_each, tiles_in }
import ./rules/fixtures { dancer, valley_of }
import ./rules/ring { Pair }

with test_tabs

// Pip lives in Willow Pool. Mabel, Otto and Wren live at home.
const two_ponds = ["", "", "bbbbw", "bbbb bbss wsssw"]

test "the map is painted afresh when the window changes size" {
  tab = open_game(valley_of(two_ponds))
  tab.resize(516, 900, pixel_ratio: 2.0)
  wait(500ms)
  expect tab.attribute(css("#land"), "width") == "1000"
  expect map_color(tab, "#land", at(500.0, 168.0)) == TestColor { r: 160, g: 216, b: 228, a: 255 }
}

test "a pond lists its ducks, their routines and how far they are from the other side" {
  tab = open_game(valley_of(two_ponds))
  expect tab.texts(css(".duck .name")) == ["Mabel", "Otto", "Wren"]
  expect tiles_in(tab, "[aria-label=Wren] .tiles") == "wsssw"
  expect tiles_in(tab, "[aria-label=Otto] .tiles") == "bbss"
  tab.click("Willow Pool")
  expect tab.texts(css(".duck")) == ["Pip 1"]
  expect tab.has_text(css(".yardstick"), "Home Pond")
  tab.click("Lily Mere")
  expect tab.has_text(css(".step"), "Nobody lives here yet.")
}

test "a third duck takes the second one's place, and opening another pond lets both go" {
  tab = open_game(valley_of(two_ponds))
  click_each(tab, ["Mabel", "Otto", "Wren"])
  expect chosen_ducks(tab) == ["Mabel", "Wren"]
  tab.click("Mabel")
  expect chosen_ducks(tab) == ["Wren"]
  tab.click("Willow Pool")
  tab.click("Home Pond")
  expect chosen_ducks(tab) == []
}

test "a duck is drawn in its own pond, and can be chosen there" {
  tab = open_game(valley_of(two_ponds))
  wait(3s)
  expect map_color(tab, "#ducks", at(132.0, 252.0)).a == 255
  expect map_color(tab, "#ducks", at(788.0, 252.0)).a == 0
  click_map(tab, at(132.0, 252.0))
  expect chosen_ducks(tab) == ["Pip"]
}

test "a new valley starts afresh with the chosen rule, unless the player backs out" {
  tab = open_game(valley_of(two_ponds))
  click_each(tab, ["Willow Pool", "Pip", "New valley", "Stay here"])
  expect chosen_ducks(tab) == ["Pip"]

  click_each(tab, ["New valley", css("dialog button", showing: "Up to 1"), "Start over"])
  expect tab.texts(css("#rule, #step-title"))
    == ["Ducks pair with up to 1 difference.", "Home Pond"]
  expect tab.count(css(".duck[aria-pressed=false]")) == 4 and tab.count(css(".trail")) == 0
  tab.click("How to play")
  expect tab.has_text(css("dialog"), "no more than 1 move, added")
}

test "a saved game that breaks the rules is set aside" {
  var saved = valley_of(two_ponds)
  saved.court(:home, Pair { first: dancer(1, "bbbb"), second: dancer(2, "bbss") })
  tab = open_game(saved)
  expect tab.texts(css("#step-title")) == ["Mabel and Otto’s clutch"]

  // Fussy ducks would never have made this nest.
  tab.store(:local, "valley", each(json.encode(saved).replace("choosy", "fussy"), "nonsense"))
  tab.reload()
  expect tab.texts(css(".duck .name")) == ["Pip", "Mabel", "Otto", "Wren"]
}

test "a saved game whose ducks or seasons are misnumbered is set aside" {
  (sound, damaged) = each(
    (`"id":2`, `"id":1`),
    (`"hatched":100`, `"hatched":2`),
    (`"season":1`, `"season":-3`),
    (`"season":1`, `"season":9223372036854775807`),
  )
  saved = valley_of(two_ponds)
  tab = open_game(saved)
  tab.store(:local, "valley", json.encode(saved).replace(sound, damaged))
  tab.reload()
  expect tab.texts(css("#season, .duck .name")) == ["Season 1", "Pip", "Mabel", "Otto", "Wren"]
}

test "the player is told of a save that can't be read, and it's kept when they play on" {
  tab = open_game(valley_of(two_ponds))
  expect tab.count(css("aside [role=alert]")) == 0
  tab.store(:local, "valley", "nonsense")
  tab.reload()
  expect tab.texts(css("aside [role=alert]"))
    == ["Your saved valley couldn’t be read, so this is a new one."]

  click_each(tab, ["Pip", "Otto", "Hatch their clutch"])
  expect tab.count(css("aside [role=alert]")) == 0
  expect tab.stored(:local, "valley.unread") == "nonsense"
}

test "the longest routines fit a phone" {
  tab = open_game(valley_of(["", "", "bbbbwwww bbbbwwss", "ssss"]))
  tab.resize(360, 700)
  for target in ["Willow Pool", "Pip", "Mabel", "Hatch their clutch"] {
    tab.click(target)
    expect not tab.overflows_horizontally(css("html, aside, .duck"))
  }
}

test "clicking at random breaks nothing" {
  set_time_limit(120s)
  tab = open_game(valley_of(["bbbb bbbs bsss", "bbbb", "wwww bbww", "bbbb bbbb", "", "", "ssss"]))
  tab.run_random_steps(60)
  tab.reload()
  expect tab.count(css(".signpost")) == 7
}

test "ducks that were chosen are let go when another tab plays on" {
  tab = open_game(valley_of(two_ponds))
  click_each(tab, ["Mabel", "Otto"])
  expect tab.count(css(".verdict")) == 1
  tab.store(:local, "valley", json.encode(valley_of(["", "", "", "ssss ssss"])))
  wait(200ms)
  expect tab.count(css(".verdict")) == 0
}

test "something has the focus after each way into and out of a dialog" {
  set_time_limit(120s)
  to_finale: List<Text> = ["Wren", "Basil", "Hatch their clutch", "Keep none", "Let them go"]
  targets: List<Text> = each(
    ["How to play", "escape"],
    ["Notebook", "Put it away"],
    ["New valley", "Stay here"],
    ["New valley", "Start over"],
    ["Wren", "Basil", "Hatch their clutch", "Keep none", "Cancel"],
    [
      "Wren",
      "Basil",
      "Hatch their clutch",
      "Notebook",
      "Replay: Wren and Basil hatched a clutch",
      "Close",
      "escape",
    ],
    to_finale + ["escape"],
    to_finale + ["Try another valley", "Stay here"],
    to_finale + ["Try another valley", "Start over"],
    to_finale + ["escape", "See your ring", "Watch them swim"],
    to_finale + ["escape", "See your ring", "Try another valley", "Start over"],
  )

  tab = open_game(valley_of(["bbbb", "bbbs", "bbbs", "bbss bbss", "bsss", "bsss", "ssss"]))
  press_each(tab, targets)
  expect tab.count(css("dialog")) == 0 and tab.count(css(":focus")) == 1
}
