import test_tabs { BrowserTab, css }
import ../helpers { click_each, expect_refusal, open_game, press_each, tiles_in }
import ../rules/advice { advise }
import ../rules/duck { Duck }
import ../rules/fixtures {
  after_short_game, completed_valley, follow_advice, initials_of, limits, named, pair_named,
  valley_of,
}
import ../rules/ring { Pair }
import ../rules/valley { Valley }

// Plays a season on the model, and then makes the same choices on the page.
fn play_season(tab: BrowserTab, edit model: Valley) {
  (from, to) = advise(model.ring, model.temperament, model.season, model.has_won()).route()
    else panic("it's over")
  follow_advice(edit model)
  nest = model.notebook.last_where(entry => not entry.is_visit()) else panic("nobody nested")

  click_each(tab, [
    from.title,
    nest.pair.first.name(),
    nest.pair.second.name(),
    "Hatch their clutch",
  ])
  for duckling in nest.ducklings {
    if model.ring.ducks(to).has(duckling) { tab.click(duckling.name()) }
  }

  tab.click("Settle them in {to.title}")
  expect tab.texts(css(".duck .name")) == model.ring.ducks(to).map(resident => resident.name())
}

test "a whole game can be played to its finale" with test_tabs {
  set_time_limit(120s)
  var model = Valley(1, :choosy)
  tab = open_game(model)
  var seasons = 0
  while model.completed_in is none {
    expect tab.count(css("dialog")) == 0
    play_season(tab, edit model)
    seasons += 1
  }

  expect tab.texts(css("dialog h2")) == ["A ring species, in {seasons} seasons!"]
  expect tab.texts(css("dialog .verdict strong")) == ["They refuse."]
  tab.click("Watch them swim")
  expect tab.count(css(".goals .met")) == 3 and tab.count(css(".trail.linked")) == 6
  expect tab.is_visible("Sunrise Bay and Sunset Bay are strangers")

  tab.reload()
  click_each(tab, ["See your ring", "Try another valley", "Start over"])
  expect tab.texts(css("#season")) == ["Season 1"]
}

// Expects the row's ducks to live in their ponds, and to be willing across each link.
fn read_parade(tab: BrowserTab, saved: Valley, allowed: Int) -> List<Duck> {
  var row = List<Duck>()
  for at, pond in Place.all {
    stop = ".parade li:nth-child({at + 1})"
    shown = tab.texts(css("{stop} strong")).map(name => named(saved, name))
    for side, sitter in shown {
      expect saved.ring.ducks(pond).has(sitter)
      expect tiles_in(tab, "{stop} .sitter:nth-child({side + 1}) .tiles")
        == initials_of(sitter.routine)
    }

    if row.last() is some(across) { expect across.differences(shown[0]) <= allowed }
    row += shown
  }

  row
}

test "the short game's finale shows seven ducks" with test_tabs {
  tab = open_game(after_short_game())
  tab.click("See your ring")
  expect read_parade(tab, after_short_game(), 2).size == 7
}

test "a pond that's linked through different ducks shows one on each side" with test_tabs {
  var saved = valley_of(["bbbb bbbb", "bbbb", "bbbb", "ssss bbbb", "ssss", "ssss", "ssss"])
  saved.court(:west_end, pair_named(saved, "Pip Mabel"))
  saved.release()
  tab = open_game(saved)
  tab.resize(360, 700)
  tab.click("See your ring")
  expect read_parade(tab, saved, 2).map(sitter => initials_of(sitter.routine)).join(" ")
    == "bbbb bbbb bbbb bbbb ssss ssss ssss ssss"
  expect tab.count(css(".parade li:nth-child(4) .sitter")) == 2
  expect not tab.overflows_horizontally(css("dialog"))
}

test "the finale shows a chain of living, willing ducks, and the ends' closest pair"
    with test_tabs {
  (temperament, allowed) = limits[each(0..4)]
  saved = completed_valley(3, temperament)
  tab = open_game(saved)
  tab.click("See your ring")
  expect tab.texts(css("dialog h2")) == ["A ring species, in {saved.season - 1} seasons!"]
  expect tab.texts(css(".parade small")) == [
    "Sunset Bay", "Reed Marsh", "Willow Pool", "Home Pond", "Alder Tarn", "Lily Mere",
    "Sunrise Bay",
  ]
  _ = read_parade(tab, saved, allowed)

  (east, west) = (saved.ring.ducks(:east_end), saved.ring.ducks(:west_end))
  pairs = east.flat_map(first => west.map(second => Pair { first, second }))
  expect_refusal(tab, pairs.min_by(pair => pair.differences()) else panic("they've met"), allowed)
}

test "a complete ring can be played on, and isn't celebrated a second time" with test_tabs {
  // Wren and Basil live at home. The ring is only judged once a season ends.
  tab = open_game(valley_of(["bbbb", "bbbs", "bbbs", "bbss bbss", "bsss", "bsss", "ssss"]))
  idle_season: List<Text> = ["Wren", "Basil", "Hatch their clutch", "Keep none", "Let them go"]
  click_each(tab, idle_season)
  expect tab.texts(css("dialog h2")) == ["A ring species, in 1 season!"]
  tab.click("Watch them swim")
  click_each(tab, idle_season)
  expect tab.texts(css("#season")) == ["Season 3"] and tab.count(css("dialog")) == 0
  tab.click("See your ring")
  expect tab.texts(css("dialog h2")) == ["A ring species, in 1 season!"]
}

test "the keyboard carries on from the panel after the finale" with test_tabs {
  tab = open_game(valley_of(["bbbb", "bbbs", "bbbs", "bbss bbss", "bsss", "bsss", "ssss"]))
  press_each(tab, [
    "Wren", "Basil", "Hatch their clutch", "Keep none", "Let them go", "Watch them swim",
  ])
  expect tab.is_focused(css("#step-title"))
}
