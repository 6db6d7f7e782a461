import test_tabs { css }
import ../helpers { click_each, open_game }
import ../rules/fixtures { after_short_game, valley_of }

test "the coach leads to a break, and the brood is aimed across it" with test_tabs {
  tab = open_game(valley_of(["ssss", "bbbb bbbb", "bbbb", "bbbb", "bbbb", "bbbb", "bbbb"]))
  expect tab.has_text(css(".coach"), "The chain is broken between Reed Marsh and Sunset Bay.")
  click_each(tab, ["Go to Reed Marsh", "Mabel", "Otto", "Hatch their clutch"])
  expect tab.texts(css(".destinations button"))
    == ["On to Sunset Bay", "Stay in Reed Marsh", "Back to Willow Pool"]
  expect tab.texts(css(".destinations [aria-pressed=true]")) == ["On to Sunset Bay"]
}

test "the coach says when no pond holds a willing pair" with test_tabs {
  tab = open_game(valley_of(["", "", "bbbb wwww", "bbbb ssss"]))
  expect tab.texts(css(".coach"))
    == ["No pond holds a willing pair. Use “Change” to allow more differences: 4 would do."]
}

test "the coach suggests a new valley if no number would give a pair" with test_tabs {
  tab = open_game(valley_of(["", "", "", "bbbb ssssssss"]))
  expect tab.texts(css(".coach"))
    == ["No pond holds a willing pair, so no more ducklings can hatch. Try a new valley."]
}

test "the coach says so if a ring must last a season that no pair can end" with test_tabs {
  tab = open_game(valley_of(["bbss", "bbbb", "bbbb", "bbbb bsss", "bbbb", "bbbb", "wwbb"]))
  expect tab.texts(css(".coach")) == [
    "All three goals are met, but the ring must last the season. "
      + "No pond holds a willing pair. Use “Change” to allow more differences: 3 would do.",
  ]
}

test "a brood that's hatched against the advice is aimed at an empty neighbor, or else stays"
    with test_tabs {
  (ended, advised, pond, first, second, destination) = each(
    (2, "Willow Pool", "Alder Tarn", "Moss", "Juno", "On to Lily Mere"),
    (3, "Alder Tarn", "Willow Pool", "Gus", "Olive", "Stay in Willow Pool"),
  )
  tab = open_game(after_short_game(seasons: ended))
  expect tab.has_text(css(".coach"), "Pair two ducks in {advised},")
  click_each(tab, [pond, first, second, "Hatch their clutch"])
  expect tab.texts(css(".destinations [aria-pressed=true]")) == [destination]
}

test "the coach leads from a pond with no pair to the one that can restock it" with test_tabs {
  advice = "No two ducks in Willow Pool will pair. Send a brood from Home Pond to Willow Pool."
  tab = open_game(valley_of(["", "", "bbbb ssss", "bbbb bbbb", "bbbb bbbb"]))
  expect tab.texts(css(".coach p, .coach button")) == [advice]
  tab.click("Willow Pool")
  expect tab.texts(css(".coach p, .coach button")) == [advice, "Go to Home Pond"]
  tab.click("Go to Home Pond")
  expect tab.texts(css("#step-title")) == ["Home Pond"] and tab.is_focused(css("#step-title"))
}
