import test_tabs { BrowserTab, css, open_tab, wait }
import ../art/point { at }
import ../helpers {
  chosen_ducks, click_each, click_map, expect_refusal, open_first_valley, open_game,
}
import ../rules/fixtures { follow_advice, limits, pair_named, valley_of }

with test_tabs

test "a refusal can be replayed after a reload, when its ducks have long flown off" {
  tab = open_game(valley_of(["", "", "", "bbbb bbbbsss wwww wwww wwww"]))
  click_each(tab, ["Pip", "Mabel", "Pip", "Mabel", "Otto", "Wren", "Hatch their clutch"])
  click_each(tab, ["Stay in Home Pond", "Opal 2", "Posy 2", "Settle them in Home Pond"])
  tab.reload()
  expect tab.texts(css(".duck .name")) == ["Otto", "Wren", "Basil", "Opal 2", "Posy 2"]

  tab.click("Notebook")
  expect tab.texts(css(".entries span")) == ["Otto and Wren hatched a clutch", "Mabel refused Pip"]
  tab.click("Only refusals")
  expect tab.texts(css(".entries span, .entries small"))
    == ["Mabel refused Pip", "Season 1, in Home Pond"]
  tab.click("Replay: Mabel refused Pip")
  expect tab.texts(css("dialog .score li")) == ["", "", "", "", "added", "added", "added"]
  tab.click("Close")
  expect tab.is_visible("Only refusals")
}

test "a visitor's refusal is reported, and can be replayed" {
  tab = open_game(valley_of(["", "", "bsss", "bbbb bbbb"]))
  click_each(tab, ["Mabel", "Otto", "Hatch their clutch", "Keep none", "Let them go"])

  // With this seed, Mabel is the one who goes visiting.
  expect tab.texts(css(".entries span, .entries small"))
    == ["Pip refused Mabel", "Season 1, from Home Pond to Willow Pool"]
  tab.click(css(".entries .refused button"))
  expect tab.texts(css("dialog .score li")) == ["", "changed", "changed", "changed"]
}

test "an empty notebook says so" {
  tab = open_game(valley_of(["", "", "", "bbbb"]))
  tab.click("Notebook")
  expect tab.is_visible("Nobody has courted yet.")
}

test "a notebook with no refusals says so when it's asked for just those" {
  tab = open_first_valley()
  click_each(tab, ["Pip", "Mabel", "Hatch their clutch", "Notebook"])
  expect tab.texts(css(".entries span")) == ["Pip and Mabel hatched a clutch"]
  tab.click("Only refusals")
  expect tab.count(css(".entries li")) == 0 and tab.is_visible("Nobody has been refused yet.")
}

// Each entry's headline and setting, with the latest first.
fn read_notebook(tab: BrowserTab) -> List<Text> {
  tab.click("Notebook")
  lines = tab.texts(css("dialog .entries span, dialog .entries small"))
  tab.click("Put it away")
  lines
}

// Pip and Mabel live in Willow Pool, and Otto, Wren and Basil at home. Only Otto and Wren will
// pair.
const quarrelsome = ["", "", "bbbb bsss", "wwww wwww ssss"]

test "two ducks that are clicked on the map have their refusal noted, once in either order" {
  tab = open_game(valley_of(quarrelsome))
  tab.set_reduced_motion(true)
  wait(2s)
  (pip, mabel, otto) = (at(132.0, 252.0), at(224.0, 242.0), at(445.0, 138.0))

  // Otto lives in another pond, so choosing Pip lets him go.
  for spot in [otto, pip] { click_map(tab, spot) }
  expect tab.texts(css("#step-title")) == ["Willow Pool"] and chosen_ducks(tab) == ["Pip"]
  expect read_notebook(tab) == []
  click_map(tab, mabel)
  expect read_notebook(tab) == ["Mabel refused Pip", "Season 1, in Willow Pool"]

  for spot in [pip, pip] { click_map(tab, spot) }
  expect tab.texts(css(".dancers span")) == ["Mabel", "Pip"]
  tab.reload()
  expect read_notebook(tab) == ["Mabel refused Pip", "Season 1, in Willow Pool"]
  click_each(tab, ["Notebook", "Replay: Mabel refused Pip"])
  expect tab.texts(css("dialog .score li")) == ["", "changed", "changed", "changed"]
}

test "a third duck's refusal is noted too, and a willing pair only once it nests" {
  tab = open_game(valley_of(quarrelsome))
  click_each(tab, ["Otto", "Wren"])
  expect read_notebook(tab) == []
  tab.click("Basil")
  expect read_notebook(tab) == ["Basil refused Otto", "Season 1, in Home Pond"]
}

test "the notebook outlasts backing out of a new valley, and goes with Start over" {
  tab = open_game(valley_of(quarrelsome))
  click_each(tab, ["Otto", "Basil", "New valley", css("dialog button", showing: "Up to 4")])
  tab.press("escape")
  click_each(tab, ["New valley", "Stay here"])
  tab.reload()
  expect read_notebook(tab) == ["Basil refused Otto", "Season 1, in Home Pond"]
  click_each(tab, ["New valley", "Start over"])
  expect read_notebook(tab) == []
}

test "a tab that hasn't heard of another's refusal doesn't write over it" {
  tab = open_game(valley_of(quarrelsome))
  other = open_tab("/", browser: "other")
  other.store(:local, "valley", tab.stored(:local, "valley"))
  click_each(other, ["Willow Pool", "Pip", "Mabel"])
  tab.click("Otto")
  tab.store(:local, "valley", other.stored(:local, "valley"), is_heard: false)
  tab.click("Basil")
  expect read_notebook(tab) == [
    "Basil refused Otto",
    "Season 1, in Home Pond",
    "Mabel refused Pip",
    "Season 1, in Willow Pool",
  ]
}

test "an open replay keeps its verdict when another tab starts over with other ducks" {
  tab = open_game(valley_of(quarrelsome))
  click_each(tab, ["Otto", "Basil", "Notebook", "Replay: Basil refused Otto"])
  other = open_tab("/")
  click_each(other, ["New valley", css("dialog button", showing: "Up to 4"), "Start over"])
  wait(200ms)
  expect tab.texts(css("dialog .verdict")) == ["They refuse. 4 differences, with 2 allowed."]
}

test "every refusal of a game is listed and replayed with its marks, for each temperament" {
  set_time_limit(120s)
  (temperament, allowed) = limits[each(0..4)]
  ponds = ["bbbbb", "wswsws", "bwbwbwbw", "ssssssss bwsb bwsb", "wwww wwww", "sbbsbbs", "wwsswwss"]
  var saved = valley_of(ponds, temperament: temperament)
  for _ in 0..3 { follow_advice(edit saved) }
  refusals = saved.notebook.filter(entry => entry.pair.differences() > allowed).reversed()
  expect refusals.size >= 5

  tab = open_game(saved)
  click_each(tab, ["Notebook", "Only refusals"])
  expect tab.texts(css("dialog .entries span"))
    == refusals.map(entry => "{entry.pair.second.name()} refused {entry.pair.first.name()}")
  for at, entry in refusals {
    tab.click(css("dialog .entries li:nth-child({at + 1}) button"))
    expect_refusal(tab, entry.pair, allowed)
    tab.click("Close")
  }
}

test "a courtship is replayed by the number that it went by, whatever is allowed now" {
  var saved = valley_of(["", "", "", "bbbb bsss"])
  pair = pair_named(saved, "Pip Mabel")
  saved.court(:home, pair)
  saved.change_temperament(:easygoing)
  saved.court(:home, pair)
  saved.release()
  saved.change_temperament(limits[each(0..4)].0)

  tab = open_game(saved)
  click_each(tab, ["Notebook", "Replay: Mabel refused Pip"])
  expect_refusal(tab, pair, 2)
  click_each(tab, ["Close", "Replay: Pip and Mabel hatched a clutch"])
  expect tab.texts(css("dialog .verdict")) == ["They pair. 3 differences, with 3 allowed."]
}
