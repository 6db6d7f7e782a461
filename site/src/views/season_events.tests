import test_tabs { BrowserTab, css }
import ../helpers { click_each, expect_refusal, go_to_season, open_game, open_save }
import ../rules/fixtures {
  after_short_game, let_season_pass, pair_named, play_on, save_before_history, valley_of,
}

with test_tabs

fn courtships(tab: BrowserTab) -> List<Text> { tab.texts(css(".events .entries span")) }

fn outcome(tab: BrowserTab) -> List<Text> { tab.texts(css(".outcome li")) }

test "season 3 of the short game is told, and its refusal can be replayed" {
  var saved = after_short_game()
  play_on(edit saved, each(0, 20))
  tab = open_game(saved)
  tab.click("Look back")
  go_to_season(tab, 3)
  expect courtships(tab) == [
    "Gus and Olive hatched a clutch",
    "Puck refused Hazel",
    "Fern and Otto hatched Uma",
    "Ivo and Mabel hatched Vetch",
  ]
  expect outcome(tab) == [
    "Puck, Rue and Sage settled in Reed Marsh.",
    "Pip and Mabel flew off from Home Pond to make room.",
    "The link between Reed Marsh and Willow Pool was made.",
  ]
  tab.click("Replay: Puck refused Hazel")
  expect_refusal(tab, pair_named(saved, "Hazel Puck"), 2)
  tab.click("Close")
  go_to_season(tab, 0)
  expect courtships(tab) == [] and outcome(tab) == []
}

test "a season tells of its refusals, a broken link, and a clutch that was let go" {
  // Pip is Willow Pool's only bbbb.
  tab = open_game(valley_of(["", "", "bbbb ssssssss ssssssss ssssssss ssssssss", "bbbb bbbb"]))
  click_each(tab, [
    "Willow Pool", "Otto", "Pip", "Wren", "Hatch their clutch", "Stay in Willow Pool", "Opal 2",
    "Posy 2", "Settle them in Willow Pool", "Look back",
  ])
  expect courtships(tab)[..2] == ["Pip refused Otto", "Otto and Wren hatched a clutch"]
  expect outcome(tab) == [
    "Opal 2 and Posy 2 settled in Willow Pool.",
    "Pip and Mabel flew off from Willow Pool to make room.",
    "The link between Willow Pool and Home Pond was broken.",
  ]

  click_each(tab, [
    "Back to the game", "Otto", "Wren", "Hatch their clutch", "Keep none", "Let them go",
    "Look back",
  ])
  expect outcome(tab) == ["None of the clutch were kept."]
}

test "the first season of a save with no history tells what's in the notebook, and guesses nothing" {
  tab = open_save(save_before_history)
  tab.click("Look back")
  expect courtships(tab)[0] == "Moss and Juno hatched a clutch" and courtships(tab).size == 4
  expect outcome(tab) == []
  expect tab.is_visible("Only the notebook remembers this season, so what it changed isn’t known.")
}

test "a change is told in its own season, with the link that it broke" {
  var saved = valley_of(["", "", "bbss", "bbbb bbbb"])
  saved.change_temperament(:fussy)
  for _ in 0..2 { let_season_pass(edit saved) }
  saved.change_temperament(:smitten)
  tab = open_game(saved)
  tab.click("Look back")
  expect outcome(tab) == ["None of the clutch were kept."]
  go_to_season(tab, 1)
  expect outcome(tab) == [
    "The differences allowed went from 2 to 1.",
    "None of the clutch were kept.",
    "The link between Willow Pool and Home Pond was broken.",
  ]
}

test "two ends that meet as strangers are in the forecast, but no link is told as broken" {
  tab = open_game(after_short_game(seasons: 5))
  click_each(tab, ["Lily Mere", "Wilf", "Zia", "Hatch their clutch", "Lupin", "Midge", "Opal"])
  expect tab.texts(css(".forecast")) == [
    "This links Lily Mere and Sunrise Bay. "
      + "This makes the two ends strangers, unless a visitor undoes it.",
  ]

  click_each(tab, ["Settle them in Sunrise Bay", "Watch them swim", "Look back"])
  expect tab.texts(css("#past-title")) == ["End of season 6"]
  expect outcome(tab).filter(line => line.contains("link"))
    == ["The link between Lily Mere and Sunrise Bay was made."]
}
