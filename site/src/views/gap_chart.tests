import json
import test_tabs { BrowserTab, css }
import ../helpers { go_to_season, open_game }
import ../rules/fixtures {
  after_short_game, let_season_pass, pair_named, play_on, play_short_game, save_before_history,
  valley_of,
}
import ../rules/valley { Valley }

with test_tabs

fn number_in(tab: BrowserTab, selector: Str, name: Str) -> F64 {
  tab.attribute(css("figure {selector}"), name)?.to_float() else panic("it has a number there")
}

fn rounded(number: F64) -> Int { number.round().to_int() else panic("it's a number") }

// Reads the chart as a person would: across by its seasons, and up by its line for 2 allowed.
fn season_at(tab: BrowserTab, x: F64) -> Int {
  first = tab.attribute(css("#past-season"), "min")?.to_int() else panic("there's a first season")
  last = tab.attribute(css("#past-season"), "max")?.to_int() else panic("there's a last season")
  first + rounded(F64(last - first) * (x - left) / (right - left))
}

fn gap_at(tab: BrowserTab, y: F64) -> Int {
  rounded(2.0 * (bottom - y) / (bottom - number_in(tab, ".allowed:first-of-type", "y1")))
}

// Each point of the line, as "season:gap".
fn plotted(tab: BrowserTab) -> List<Text> {
  points = tab.attribute(css("figure polyline"), "points") else panic("there's a line")
  points.words().list().map(point => {
    [x, y] = point.split(',').list().filter_map(part => part.to_float()) else panic("it's x,y")
    "{season_at(tab, x)}:{gap_at(tab, y)}"
  })
}

fn look_back_at(saved: Valley) -> BrowserTab {
  tab = open_game(saved)
  tab.click("Look back")
  tab
}

test "the short game's chart has its gaps, the season shown, and the one that completed the ring" {
  var saved = after_short_game()
  play_on(edit saved, each(0, 20))
  tab = look_back_at(saved)
  expect plotted(tab).size == saved.season - 1
  expect plotted(tab)[..6] == ["1:1", "2:0", "3:2", "4:3", "5:3", "6:4"]
  expect season_at(tab, number_in(tab, ".completed", "x1")) == 6
  expect tab.texts(css(".key span")) == ["2 allowed", "Ring first completed in season 6"]

  go_to_season(tab, 4)
  expect season_at(tab, number_in(tab, ".shown", "x1")) == 4
  expect gap_at(tab, number_in(tab, ".here", "cy")) == 3
  expect tab.texts(css("figcaption")) == ["Gap: 3 differences, Reed Marsh to Lily Mere"]
  go_to_season(tab, 0)
  expect tab.texts(css("figcaption")) == ["No gap yet, with one pond settled"]
  expect season_at(tab, number_in(tab, ".shown", "x1")) == 0 and tab.count(css(".here")) == 0
}

test "the gap goes from 0 to 8 when a pond loses its only link" {
  var saved = valley_of(["", "", "bbbb ssssssss ssssssss ssssssss ssssssss", "bbbb bbbb"])
  saved.court(:willow_pool, pair_named(saved, "Otto Wren"))
  saved.settle([100, 101], :willow_pool)
  tab = look_back_at(saved)
  expect plotted(tab) == ["0:0", "1:8"]
  expect tab.texts(css(".key span")) == ["2 allowed"] and tab.count(css(".completed")) == 0
}

test "the chart of a save with no history has only the seasons that were recorded" {
  var saved = json.decode<Valley>(save_before_history)
  expect plotted(look_back_at(saved)) == ["4:3"]
  play_short_game(edit saved, 6)
  expect plotted(look_back_at(saved)) == ["4:3", "5:3", "6:4"]
}

test "a ring that was completed before the history began is named, but not marked" {
  var played = after_short_game()
  play_on(edit played, 1)
  save = json.encode(played)
  tab = look_back_at(json.decode<Valley>(save.cut_text(`,"recorded":`).0 + "}"))
  expect tab.texts(css(".key span")) == ["2 allowed", "Ring first completed in season 6"]
  expect tab.count(css(".completed")) == 0
}

test "the chart marks the number that each season allowed" {
  var saved = valley_of(["", "", "bbbb", "bbbb bbbb"])
  for chosen in [Temperament.choosy, :smitten, :smitten, :fussy] {
    saved.change_temperament(chosen)
    let_season_pass(edit saved)
  }

  saved.change_temperament(:easygoing)
  tab = look_back_at(saved)
  expect tab.count(css("figure .allowed")) == 3
  for season, allowed in [2, 2, 4, 4, 1] {
    go_to_season(tab, season)
    x = number_in(tab, ".shown", "x1")
    lines = [1, 2, 3].map(nth => ".allowed:nth-of-type({nth})")
    crossed = lines.filter(line => number_in(tab, line, "x1") <= x <= number_in(tab, line, "x2"))
    expect crossed.map(line => gap_at(tab, number_in(tab, line, "y1"))) == [allowed]
    expect tab.texts(css(".key span")) == ["{allowed} allowed"]
    expect tab.texts(css("figure .size")) == ["0", "{allowed}", "5"]
  }
}
