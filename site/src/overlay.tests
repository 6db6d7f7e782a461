import test_tabs { BrowserTab, css, open_tab, wait }
import ./helpers { click_each, open_game, press_each }
import ./rules/fixtures { after_short_game, valley_of }

with test_tabs

// The heading of each open dialog, with the topmost last.
fn open_dialogs(tab: BrowserTab) -> List<Text> { tab.texts(css("dialog h2")) }

test "Escape closes one dialog at a time, and gives the focus back to what opened it" {
  tab = open_game(after_short_game(seasons: 3))
  click_each(tab, ["Notebook", "Replay: Puck refused Hazel", "Puck’s family"])
  expect open_dialogs(tab) == ["Field notebook", "Puck refused Hazel", "Puck’s family"]
  tab.press("escape")
  expect open_dialogs(tab) == ["Field notebook", "Puck refused Hazel"]
  expect tab.is_focused("Puck’s family")
  tab.press("escape")
  expect open_dialogs(tab) == ["Field notebook"] and tab.is_focused("Replay: Puck refused Hazel")
  tab.press("escape")
  expect open_dialogs(tab) == [] and tab.is_focused("Notebook")
}

// Hatches the short game's next clutch after its win.
fn hatch_in_another_tab() {
  click_each(open_tab("/"), ["Lily Mere", "Wilf", "Zia", "Hatch their clutch"])
  wait(200ms)
}

test "the finale closes when another tab plays on" {
  tab = open_game(after_short_game())
  tab.click("See your ring")
  expect open_dialogs(tab) == ["A ring species, in 6 seasons!"]
  hatch_in_another_tab()
  expect open_dialogs(tab) == [] and tab.texts(css("#step-title")) == ["Wilf and Zia’s clutch"]
}

test "a family keeps its place when another tab closes the finale under it" {
  tab = open_game(after_short_game())
  click_each(tab, ["See your ring", "How they parted", "Rue’s family"])
  hatch_in_another_tab()
  expect open_dialogs(tab) == ["Rue’s family"]
  tab.click("Back")
  expect open_dialogs(tab) == ["How Lupin and Kelda parted"]
}

test "the notebook stays open when another tab plays on, and gains its entry" {
  tab = open_game(after_short_game())
  tab.click("Notebook")
  hatch_in_another_tab()
  expect open_dialogs(tab) == ["Field notebook"]
  expect tab.texts(css("dialog .entries span, dialog .entries small"))[..2]
    == ["Wilf and Zia hatched a clutch", "Season 7, in Lily Mere"]
}

test "something has the focus after each way into and out of a dialog" {
  set_time_limit(120s)
  to_finale: List<Text> = ["Wren", "Basil", "Hatch their clutch", "Keep none", "Let them go"]
  targets: List<Text> = each(
    ["How to play", "escape"],
    ["Notebook", "Put it away"],
    ["New valley", "Stay here"],
    ["New valley", "Start over"],
    ["Wren", "Basil", "Hatch their clutch", "Keep none", "Cancel"],
    [
      "Wren",
      "Basil",
      "Hatch their clutch",
      "Notebook",
      "Replay: Wren and Basil hatched a clutch",
      "Close",
      "escape",
    ],
    to_finale + ["escape"],
    to_finale + ["Try another valley", "Stay here"],
    to_finale + ["Try another valley", "Start over"],
    to_finale + ["escape", "See your ring", "Watch them swim"],
    to_finale + ["escape", "See your ring", "Try another valley", "Start over"],
  )

  tab = open_game(valley_of(["bbbb", "bbbs", "bbbs", "bbss bbss", "bsss", "bsss", "ssss"]))
  press_each(tab, targets)
  expect tab.count(css("dialog")) == 0 and tab.count(css(":focus")) == 1
}
