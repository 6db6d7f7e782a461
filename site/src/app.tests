import test_tabs { css, open_tab, wait }
import ./helpers { click_each, open_game, ribbons, tiles_in }
import ./rules/fixtures { valley_of }

with test_tabs

test "the first season goes as README.md shows" {
  tab = open_tab("/")
  tab.set_frame_rate(5)
  expect tab.texts(css("#step-title, .duck .name")) == ["Home Pond", "Pip", "Mabel", "Otto", "Wren"]
  click_each(tab, ["Pip", "Mabel"])
  expect tiles_in(tab, "[aria-label=Mabel] .tiles")
    == "w" + tiles_in(tab, "[aria-label=Pip] .tiles")
  expect tab.texts(css(".verdict")) == ["They pair. 1 difference, with 2 allowed."]

  tab.click("Hatch their clutch")
  expect tab.texts(css(".duck")) == ["Basil 0", "Dot 0", "Fern 1", "Gus 1", "Hazel 1"]
  expect tab.has_text(css(".yardstick"), "Home Pond")
  click_each(tab, ["Fern", "Gus", "Hazel"])
  expect tab.texts(css(".destinations [aria-pressed=true], .forecast"))
    == ["On to Willow Pool", "This links Willow Pool and Home Pond."]

  tab.click("Settle them in Willow Pool")
  wait(400ms)
  expect tab.texts(css("#season, .trail")) == ["Season 2", "11"] and ribbons(tab) == [:willow_pool]
  expect tab.texts(css(".coach p"))
    == ["Alder Tarn is empty. Pair two ducks in Home Pond, and send their brood."]
  expect tab.texts(css(".entries span, .entries small"))
    == ["Gus refused Wren", "Season 1, from Home Pond to Willow Pool"]
  tab.click("Replay: Gus refused Wren")
  expect tab.count(css("dialog .different")) == 3
}

test "the longest routines fit a phone" {
  tab = open_game(valley_of(["", "", "bbbbwwww bbbbwwss", "ssss"]))
  tab.resize(360, 700)
  for target in ["Willow Pool", "Pip", "Mabel", "Hatch their clutch"] {
    tab.click(target)
    expect not tab.overflows_horizontally(css("html, aside, .duck"))
  }
}

test "clicking at random breaks nothing" {
  set_time_limit(120s)
  tab = open_game(valley_of(["bbbb bbbs bsss", "bbbb", "wwww bbww", "bbbb bbbb", "", "", "ssss"]))
  tab.run_random_steps(60)
  tab.reload()
  expect tab.count(css(".signpost")) == 7
}
