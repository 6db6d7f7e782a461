import test_tabs { BrowserTab, css, open_tab, wait }
import ../art/point { at }
import ../helpers {
  chosen_ducks, click_each, click_map, click_through_season, expect_map, go_to_season, map_color,
  open_game, open_save,
}
import ../rules/fixtures {
  after_short_game, follow_advice, limits, pair_named, play_on, save_before_history, valley_of,
}
import ../rules/valley { Valley }

with test_tabs

fn title(tab: BrowserTab) -> Text { tab.texts(css("#past-title")).join("") }

fn seasons_offered(tab: BrowserTab) -> (Text?, Text?) {
  (tab.attribute(css("#past-season"), "min"), tab.attribute(css("#past-season"), "max"))
}

test "the short game's past is the same after 20 more seasons and a reload" {
  var saved = after_short_game()
  play_on(edit saved, each(0, 20))
  tab = open_game(saved)
  tab.reload()
  tab.click("Look back")
  expect title(tab) == "End of season {saved.season - 1}"

  go_to_season(tab, 3)
  expect tab.texts(css("#past-pond, .duck .name"))
    == ["Home Pond", "Otto", "Wren", "Nell", "Uma", "Vetch"]
  expect tab.texts(css(".trail")) == ["5", "18", "11"]
  expect tab.texts(css(".goals small")) == ["4 of 7 ponds", "3 of 6 links", "Yet to meet"]

  go_to_season(tab, 0)
  expect title(tab) == "The start" and tab.count(css(".trail")) == 0
  expect tab.texts(css(".duck .name")) == ["Pip", "Mabel", "Otto", "Wren"]
  tab.click("Willow Pool")
  expect tab.is_visible("Nobody lived here yet.") and not tab.is_visible(css(".unrecorded"))
}

test "each past season has the map and the lists that it had then, for each temperament" {
  set_time_limit(120s)
  (temperament, allowed) = limits[each(0..4)]
  var saved = Valley(3, temperament)
  var seen: List<Ring> = [saved.ring]
  for _ in 0..8 {
    follow_advice(edit saved)
    if saved.season > seen.size { seen.push(saved.ring) }
  }

  tab = open_game(saved)
  tab.click("Look back")
  for season, ponds in seen {
    go_to_season(tab, season)
    expect_map(tab, ponds, allowed)
    pond = Place.all[(season + 3) % 7]
    tab.click(pond.title)
    expect tab.texts(css(".duck .name")) == ponds.ducks(pond).map(resident => resident.name())
  }
}

test "each past season is shown by the number that it ended with" {
  set_time_limit(120s)
  var saved = valley_of(["ssss", "bsss", "bbbs bbss bsss", "bbbb bbbb", "ssss ssss", "", "bbss"])
  var seen: List<(Ring, Int)> = [(saved.ring, 2)]
  for (temperament, allowed) in limits {
    saved.change_temperament(temperament)
    saved.court(:alder_tarn, pair_named(saved, "Gus Hazel"))
    saved.release()
    seen.push((saved.ring, allowed))
  }

  saved.change_temperament(:fussy)
  tab = open_game(saved)
  tab.click("Look back")
  for season, (ponds, allowed) in seen {
    go_to_season(tab, season)
    expect_map(tab, ponds, allowed)
    expect tab.has_text(css("#rule"), "up to {allowed} difference")
    tab.click(css(".trail[aria-label^='Home Pond and Alder Tarn']"))
    expect tab.has_text(css("dialog .verdict"), "with {allowed} allowed.")
    tab.click("Close")
  }

  tab.click("Back to the game")
  wait(400ms)
  expect_map(tab, saved.ring, 1)
  expect tab.texts(css("#rule")) == ["Ducks pair with up to 1 difference."]
}

test "the map draws the ducks of the season that's shown, and a click opens their pond" {
  tab = open_game(after_short_game())
  tab.set_reduced_motion(true)
  tab.click("Look back")
  in_reed_marsh = at(110.0, 464.0)
  for (season, alpha) in [(6, 255), (2, 0), (3, 255), (0, 0)] {
    go_to_season(tab, season)
    expect map_color(tab, "#ducks", in_reed_marsh).a == alpha
  }

  click_map(tab, in_reed_marsh)
  expect tab.texts(css("#past-pond")) == ["Reed Marsh"]
}

test "a badge plays its closest pair of then" {
  tab = open_game(after_short_game())
  tab.click("Look back")
  go_to_season(tab, 1)
  tab.click("Willow Pool and Home Pond are linked")
  expect tab.texts(css("dialog .dancers span")) == ["Fern", "Pip"]
  tab.press("escape")
  expect title(tab) == "End of season 1"
}

test "the seasons can be stepped through and played by keyboard, and stop at either end" {
  tab = open_game(after_short_game(seasons: 2))
  tab.press_in("Look back", "enter")
  expect tab.is_focused(css("#past-season"))
  for (button, shown) in [
    ("Next season", "End of season 2"),
    ("Previous season", "End of season 1"),
    ("Previous season", "The start"),
    ("Previous season", "The start"),
    ("Next season", "End of season 1"),
    ("Next season", "End of season 2"),
    ("Play", "The start"),
  ] {
    tab.press_in(button, "enter")
    expect title(tab) == shown
  }

  wait(1600ms)
  tab.press_in("Pause", "enter")
  wait(5s)
  expect title(tab) == "End of season 1"
  tab.press_in("Play", "enter")
  wait(5s)
  expect title(tab) == "End of season 2" and tab.is_focused("Play")
  tab.press("escape")
  expect tab.texts(css("#season")) == ["Season 3"] and tab.is_focused(css("#look-back"))
}

test "the seasons wait while a replay is open, and the next then takes its full time" {
  tab = open_game(after_short_game(seasons: 3))
  click_each(tab, ["Look back", "Play"])
  wait(2s)
  tab.click("Willow Pool and Home Pond are linked")
  wait(5s)
  expect title(tab) == "End of season 1"
  tab.click("Close")
  wait(1400ms)
  expect title(tab) == "End of season 1"
  wait(200ms)
  expect title(tab) == "End of season 2"
}

test "the seasons play on behind the notebook and the guide" {
  tab = open_game(after_short_game(seasons: 3))
  click_each(tab, ["Look back", "Play", each("Notebook", "How to play")])
  wait(2s)
  expect tab.count(css("dialog")) == 1 and title(tab) == "End of season 1"
}

test "the seasons follow the slider while it's dragged, and its arrow keys" {
  tab = open_game(after_short_game())
  tab.click("Look back")
  slider = css("#past-season")
  tab.press("left")
  expect title(tab) == "End of season 5"

  width = tab.bounding_box(slider).width
  tab.point_at(slider, width * 5.0 / 6.0, 8.0)
  tab.pointer_down()
  tab.point_at(slider, width / 2.0, 8.0)
  expect title(tab) == "End of season 3"
  tab.point_at(slider, 1.0, 8.0)
  tab.pointer_up()
  expect title(tab) == "The start"
}

test "no move can be made in the past, and the chosen ducks are there on leaving" {
  tab = open_game(after_short_game(seasons: 2))
  click_each(tab, ["Willow Pool", "Gus", "Olive", "Look back"])
  expect tab.texts(css("#season")) == ["Looking back"] and tab.is_disabled("New valley")
  expect tab.count(css("button.duck, .coach, .courtship")) == 0
  click_each(tab, ["Home Pond", "Back to the game"])
  expect tab.texts(css("#step-title")) == ["Willow Pool"] and chosen_ducks(tab) == ["Gus", "Olive"]
  expect tab.is_enabled("Hatch their clutch")
}

test "the look back of a save with no history begins with its ponds as saved, and says so" {
  notice = "This history begins at the end of season 4. Earlier seasons weren’t recorded."
  tab = open_save(save_before_history)
  tab.click("Look back")
  expect title(tab) == "End of season 4" and seasons_offered(tab) == ("4", "4")
  expect tab.texts(css(".trail")) == ["5", "18", "16", "9"]
  expect tab.texts(css(".unrecorded")) == [notice]

  tab.click("Back to the game")
  for season in 5..=6 { click_through_season(tab, season) }
  click_each(tab, ["Watch them swim", "Look back"])
  expect title(tab) == "End of season 6" and seasons_offered(tab) == ("4", "6")
  go_to_season(tab, 4)
  expect tab.texts(css(".trail")) == ["5", "18", "16", "9"]
  expect tab.texts(css(".unrecorded")) == [notice]
}

test "looking back keeps up with a second tab, and starts afresh with its new valley" {
  tab = open_game(after_short_game(seasons: 2))
  tab.click("Look back")
  go_to_season(tab, 1)
  other = open_tab("/")
  click_through_season(other, 3)
  wait(200ms)
  expect title(tab) == "End of season 1" and seasons_offered(tab) == ("0", "3")

  click_each(other, ["New valley", "Start over"])
  wait(200ms)
  expect title(tab) == "The start" and seasons_offered(tab) == ("0", "0")
  expect tab.count(css(".duck")) == 4
}

test "the latest season is shown if the chosen one is no longer in the save" {
  tab = open_game(after_short_game(seasons: each(2, 6)))
  tab.click("Look back")
  tab.store(:local, "valley", save_before_history)
  wait(200ms)
  expect title(tab) == "End of season 4" and tab.value(css("#past-season")) == "4"
}
