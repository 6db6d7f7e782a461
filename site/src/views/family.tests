import json
import test_tabs { BrowserTab, css, open_tab, wait }
import ../helpers {
  chosen_ducks, click_each, click_through_season, go_to_season, open_game, open_short_game,
  tiles_in,
}
import ../rules/fixtures { after_short_game, initials_of, named }

with test_tabs

// The heading, where the duck hatched, and how it differs from each parent.
fn read_family(tab: BrowserTab) -> List<Text> {
  tab.texts(css("#family-title, .origin, .parents .who p"))
}

fn marks(tab: BrowserTab, parent: Int) -> Int {
  tab.count(css(".parents > li:nth-child({parent}) .different"))
}

fn in_family(label: Str) -> Text { css(".kinship button", text: label) }

test "a family gives a duck's hatching and its parents, who open in turn" {
  tab = open_short_game(each(false, true))
  click_each(tab, ["Sunset Bay", "Kelda’s family"])
  expect read_family(tab) == [
    "Kelda’s family",
    "Kelda hatched in season 5 in Sunset Bay, to Rue and Flax.",
    "1 difference from Rue",
    "1 difference from Flax",
  ]
  expect (marks(tab, 1), marks(tab, 2)) == (1, 1)
  expect tiles_in(tab, ".subject .tiles") == initials_of(named(after_short_game(), "Kelda").routine)

  click_each(tab, [in_family("Rue’s family"), in_family("Gus’s family")])
  expect read_family(tab)[1..] == [
    "Gus hatched in season 1 in Home Pond, to Pip and Mabel.",
    "2 differences from Pip",
    "1 difference from Mabel",
  ]
  expect (marks(tab, 1), marks(tab, 2)) == (2, 1)

  tab.press_in(in_family("Pip’s family"), "enter")
  expect read_family(tab) == ["Pip’s family", "Pip is a founder, and was here from the start."]
  expect tab.is_focused(css("#family-title"))
  tab.click("Back")
  expect read_family(tab)[0] == "Gus’s family"
  tab.press("escape")
  expect tab.count(css("dialog")) == 0 and tab.is_focused("Kelda’s family")
}

test "a family opens from the nest, a replay and a past pond" {
  (targets, origin): (List<Text>, Str) = each(
    (["Pip", "Wren", "Hatch their clutch", "Wren’s family"], "Wren is a founder"),
    (
      ["Pip", "Wren", "Hatch their clutch", "Juno’s family"],
      "Juno hatched in season 2 in Home Pond",
    ),
    (["Willow Pool and Home Pond are linked", "Fern’s family"], "Fern hatched in season 1"),
    (["Look back", "Willow Pool", "Hazel’s family"], "Hazel hatched in season 1 in Home Pond"),
  )
  tab = open_game(after_short_game(seasons: 1))
  click_each(tab, targets)
  expect tab.has_text(css(".origin"), origin)
}

test "a family opens from either duck of a courtship, who both stay chosen" {
  tab = open_game(after_short_game(seasons: 1))
  click_each(tab, ["Pip", "Otto"])
  name = each("Pip", "Otto")
  tab.click(css(".courtship button", text: "{name}’s family"))
  expect tab.texts(css("#family-title")) == ["{name}’s family"]
  expect chosen_ducks(tab) == ["Pip", "Otto"]
}

test "a replay's families stay its own when another tab starts a new valley" {
  tab = open_game(after_short_game(seasons: 1))
  tab.click("Willow Pool and Home Pond are linked")
  other = open_tab("/")
  click_each(other, ["New valley", "Start over"])
  wait(200ms)
  tab.click("Fern’s family")
  expect read_family(tab)[1] == "Fern hatched in season 1 in Home Pond, to Pip and Mabel."
}

test "the seasons wait while a family is open" {
  tab = open_game(after_short_game())
  click_each(tab, ["Look back", "Play", "Pip’s family"])
  wait(5s)
  tab.click("Close")
  expect tab.texts(css("#past-title")) == ["The start"]
  wait(1600ms)
  expect tab.texts(css("#past-title")) == ["End of season 1"]
}

test "looking at history changes neither the save, the choices nor the rest of the game" {
  set_time_limit(120s)
  tab = open_game(after_short_game(seasons: 2))
  click_each(tab, ["Willow Pool", "Gus", "Olive", "Hatch their clutch", "Puck", "Rue"])
  save = tab.stored(:local, "valley")
  tab.click("Look back")
  for season in 0..=2 { go_to_season(tab, season) }
  click_each(tab, [
    "Willow Pool and Home Pond are linked",
    "Close",
    "Gus’s family",
    "Close",
    "Back to the game",
  ])
  expect chosen_ducks(tab) == ["Puck", "Rue"]
  expect tab.is_enabled("Settle them in Reed Marsh") and tab.stored(:local, "valley") == save
  for season in 3..=6 { click_through_season(tab, season) }
  expect tab.stored(:local, "valley") == json.encode(after_short_game())
}
