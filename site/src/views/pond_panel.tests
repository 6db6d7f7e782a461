import json
import test_tabs { css, wait }
import ../helpers { chosen_ducks, click_each, open_game, tiles_in }
import ../rules/fixtures { two_ponds, valley_of }

with test_tabs

test "a pond lists its ducks, their routines and how far they are from the other side" {
  tab = open_game(valley_of(two_ponds))
  expect tab.texts(css(".duck .name")) == ["Mabel", "Otto", "Wren"]
  expect tiles_in(tab, "[aria-label=Wren] .tiles") == "wsssw"
  expect tiles_in(tab, "[aria-label=Otto] .tiles") == "bbss"
  tab.click("Willow Pool")
  expect tab.texts(css(".duck")) == ["Pip 1"]
  expect tab.has_text(css(".yardstick"), "Home Pond")
  tab.click("Lily Mere")
  expect tab.has_text(css(".step"), "Nobody lives here yet.")
}

test "a third duck takes the second one's place, and opening another pond lets both go" {
  tab = open_game(valley_of(two_ponds))
  click_each(tab, ["Mabel", "Otto", "Wren"])
  expect chosen_ducks(tab) == ["Mabel", "Wren"]
  tab.click("Mabel")
  expect chosen_ducks(tab) == ["Wren"]
  tab.click("Willow Pool")
  tab.click("Home Pond")
  expect chosen_ducks(tab) == []
}

test "ducks that were chosen are let go when another tab plays on" {
  tab = open_game(valley_of(two_ponds))
  click_each(tab, ["Mabel", "Otto"])
  expect tab.count(css(".verdict")) == 1
  tab.store(:local, "valley", json.encode(valley_of(["", "", "", "ssss ssss"])))
  wait(200ms)
  expect tab.count(css(".verdict")) == 0
}

test "ducks that refuse each other can't hatch a clutch" {
  tab = open_game(valley_of(["", "", "", "bbbb bsss"]))
  click_each(tab, ["Pip", "Mabel"])
  expect tab.is_disabled("Hatch their clutch")
}
