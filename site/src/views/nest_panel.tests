import json
import test_tabs { BrowserTab, css, open_tab, wait }
import ../art/point { at }
import ../helpers { chosen_ducks, click_each, click_map, open_game, tiles_in }
import ../rules/fixtures { dancer, valley_of }
import ../rules/ring { Pair }

with test_tabs

const clutch: List<Text> = ["Opal 2", "Posy 2", "Quince 2", "Rollo 2", "Sorrel 2"]

fn hatch_at_home() -> BrowserTab {
  tab = open_game(valley_of(["", "", "", "bbww bbww"]))
  click_each(tab, ["Pip", "Mabel", "Hatch their clutch"])
  tab
}

test "the chosen ducklings settle in the chosen pond, with the routines that were shown" {
  tab = hatch_at_home()
  expect tab.texts(css(".duck .name")) == clutch
  expect tab.texts(css(".duck .apart"))[..4] == ["0", "0", "1", "1"]
  expect tiles_in(tab, ".line:last-child .parent .tiles") == "bbww"
  shown = tiles_in(tab, "[aria-label='Rollo 2'] .tiles")
  click_each(tab, ["On to Alder Tarn", "Rollo 2", "Opal 2"])
  expect tab.texts(css(".forecast")) == ["This links Home Pond and Alder Tarn."]
  tab.click("Settle them in Alder Tarn")
  expect tab.texts(css("#season, #step-title")) == ["Season 2", "Alder Tarn"]
  expect tab.texts(css(".duck .name"))[..2] == ["Opal 2", "Rollo 2"]
  expect tiles_in(tab, "[aria-label='Rollo 2'] .tiles") == shown
}

test "a brood can't be too small or too large, or go too far" {
  tab = hatch_at_home()
  tab.click(clutch[0])
  expect tab.is_disabled("Settle them in Willow Pool")
  click_each(tab, clutch[1..4])
  expect chosen_ducks(tab) == clutch[..3]
  expect tab.is_visible("A brood has at most 3 ducklings. Put one back first.")
  tab.click("Lily Mere")
  expect tab.is_visible("Lily Mere is too far for a brood from Home Pond.")
  expect tab.is_enabled("Settle them in Willow Pool")
}

test "a clutch outlasts a reload, and is only let go once that's confirmed" {
  tab = hatch_at_home()
  tab.reload()
  tab.click("Keep none")
  tab.click("Cancel")
  expect tab.texts(css(".duck .name")) == clutch
  tab.click("Keep none")
  tab.click("Let them go")
  expect tab.texts(css("#season, .duck .name")) == ["Season 2", "Pip", "Mabel"]
}

test "a question that's left open can't throw away a later clutch from another tab" {
  tab = hatch_at_home()
  tab.click("Opal 2")
  tab.click("Keep none")
  other = open_tab("/")
  click_each(other, ["Opal 2", "Posy 2", "Settle them in Willow Pool"])
  click_each(other, ["Opal 2", "Posy 2", "Hatch their clutch"])
  wait(200ms)
  tab.click("Let them go")
  expect tab.texts(css("#season, #step-title")) == ["Season 2", "Opal 2 and Posy 2’s clutch"]
}

test "a tab that slept through a new valley can't settle ducklings that it never showed" {
  tab = hatch_at_home()
  click_each(tab, clutch[..2])

  // Every valley numbers its ducklings alike, so this clutch has the same ids.
  var newer = valley_of(["", "", "", "ssss ssss"])
  newer.court(:home, Pair { first: dancer(0, "ssss"), second: dancer(1, "ssss") })
  tab.store(:local, "valley", json.encode(newer), is_heard: false)
  tab.click("Settle them in Willow Pool")
  expect tab.texts(css("#season, #step-title")) == ["Season 1", "Pip and Mabel’s clutch"]
  expect tiles_in(tab, "[aria-label='Opal 2'] .tiles") == "ssss"
  expect chosen_ducks(tab) == []
  expect tab.stored(:local, "valley") == json.encode(newer)
}

test "on a still map, clicking a duckling chooses it and doesn't change where it's going" {
  tab = hatch_at_home()
  tab.set_reduced_motion(true)
  wait(2s)
  click_map(tab, at(500.0, 214.0))
  expect chosen_ducks(tab) == ["Quince 2"]
  expect tab.is_visible("Settle them in Willow Pool")
  click_map(tab, at(828.0, 275.0))
  expect tab.is_visible("Settle them in Alder Tarn")
}

test "a double click settles one brood" {
  tab = hatch_at_home()
  click_each(tab, clutch[..2])
  tab.double_click("Settle them in Willow Pool")
  expect tab.texts(css("#season")) == ["Season 2"]
}
