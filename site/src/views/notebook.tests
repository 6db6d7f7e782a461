import test_tabs { css }
import ../helpers { open_game }
import ../rules/fixtures { valley_of }

with test_tabs

test "a refusal can be replayed after a reload, when its ducks have long flown off" {
  tab = open_game(valley_of(["", "", "", "bbbb bbbbsss wwww wwww wwww"]))
  for target in ["Pip", "Mabel", "Pip", "Mabel", "Otto", "Wren", "Hatch their clutch"] {
    tab.click(target)
  }

  for target in ["Stay in Home Pond", "Opal 2", "Posy 2", "Settle them in Home Pond"] {
    tab.click(target)
  }

  tab.reload()
  expect tab.texts(css(".duck .name")) == ["Otto", "Wren", "Basil", "Opal 2", "Posy 2"]

  tab.click("Notebook")
  expect tab.texts(css(".entries span")) == ["Otto and Wren hatched a clutch", "Mabel refused Pip"]
  tab.click("Only refusals")
  expect tab.texts(css(".entries span, .entries small"))
    == ["Mabel refused Pip", "Season 1, in Home Pond"]
  tab.click("Replay: Mabel refused Pip")
  expect tab.texts(css("dialog .score li")) == ["", "", "", "", "added", "added", "added"]
  tab.click("Close")
  expect tab.is_visible("Only refusals")
}

test "a visitor's refusal is reported, and can be replayed" {
  tab = open_game(valley_of(["", "", "bsss", "bbbb bbbb"]))
  for target in ["Mabel", "Otto", "Hatch their clutch", "Keep none", "Let them go"] {
    tab.click(target)
  }

  // With this seed, Mabel is the one who goes visiting.
  expect tab.texts(css(".entries span, .entries small"))
    == ["Pip refused Mabel", "Season 1, from Home Pond to Willow Pool"]
  tab.click(css(".entries .refused button"))
  expect tab.texts(css("dialog .score li")) == ["", "changed", "changed", "changed"]
}

test "an empty notebook says so" {
  tab = open_game(valley_of(["", "", "", "bbbb"]))
  tab.click("Notebook")
  expect tab.is_visible("Nobody has courted yet.")
}
