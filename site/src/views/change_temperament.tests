import test_tabs { BrowserTab, css, open_tab, wait }
import ../helpers {
  chosen_ducks, click_each, expect_map, open_first_valley, open_game, ribbons, tiles_in,
}
import ../rules/fixtures { limits, valley_of }

with test_tabs

fn pick(tab: BrowserTab, temperament: Str) {
  tab.click("Change")
  tab.click(css("dialog strong", text: temperament))
}

fn change_to(tab: BrowserTab, temperament: Str) {
  pick(tab, temperament)
  tab.click("Confirm")
}

fn marked(tab: BrowserTab) -> List<Text> { tab.texts(css("dialog [aria-pressed=true] span")) }

// Each duck in the list, with its routine.
fn listed_ducks(tab: BrowserTab) -> List<Text> {
  tab.texts(css(".duck .name")).map(name => "{name} {tiles_in(tab, "[aria-label={name}] .tiles")}")
}

test "fussy ducks stay fussy after a reload, and a willing pair hatches the same clutch" {
  tab = open_tab("/")
  change_to(tab, "fussy")
  for _ in 0..2 {
    expect tab.texts(css("#season, #rule")) == ["Season 1", "Ducks pair with up to 1 difference."]
    tab.reload()
  }

  click_each(tab, ["Mabel", "Wren"])
  expect tab.texts(css(".verdict")) == ["They refuse. 2 differences, with 1 allowed."]
  click_each(tab, ["Mabel", "Wren", "Pip", "Mabel", "Hatch their clutch"])
  unchanged = open_tab("/", browser: "other")
  click_each(unchanged, ["Pip", "Mabel", "Hatch their clutch"])
  expect listed_ducks(tab).size == 5 and listed_ducks(tab) == listed_ducks(unchanged)
}

test "the ribbons, the badges and the goals follow each change" {
  saved = valley_of(["", "", "bbbs bbss bsss", "bbbb bbbb", "ssss ssss"])
  tab = open_game(saved)
  for at, badges in ["2 0", "4 0", "6 0", "6 4"] {
    (temperament, allowed) = limits[at]
    change_to(tab, temperament.name)
    wait(400ms)
    expect tab.texts(css(".trail")).join(" ") == badges
    expect ribbons(tab).has(:home) == (temperament == :smitten)
    expect tab.is_visible(if temperament == :smitten { "2 of 6 links" } else { "1 of 6 links" })
    expect_map(tab, saved.ring, allowed)
  }
}

test "a change rescues a valley with no willing pair" {
  tab = open_game(valley_of(["", "", "", "bbbb bsss"]))
  expect tab.has_text(css(".coach"), "allow more differences: 3 would do.")
  change_to(tab, "easygoing")
  expect tab.has_text(css(".coach"), "settle Willow Pool.")
  click_each(tab, ["Pip", "Mabel", "Hatch their clutch"])
  expect tab.texts(css("#step-title")) == ["Pip and Mabel’s clutch"]
}

test "a ring that a change makes is won at the season's end, and stays won" {
  ponds = [
    "bbbb bbbb", "bbbb bbbb", "bbbs bbbs", "bbss bbss", "bsss bsss", "ssss ssss", "ssss ssss",
  ]
  tab = open_game(valley_of(ponds, temperament: :smitten))
  expect tab.is_visible("4 apart, 5 needed")
  change_to(tab, "choosy")
  expect tab.is_visible("4 apart, 3 needed") and tab.count(css(".goals .met")) == 3
  expect tab.count(css("dialog")) == 0 and not tab.is_visible("See your ring")
  expect tab.has_text(css(".coach"), "the ring must last the season.")

  click_each(tab, [
    "Go to Sunset Bay", "Pip", "Mabel", "Hatch their clutch", "Keep none", "Let them go",
  ])
  expect tab.texts(css("dialog h2")) == ["A ring species, in 1 season!"]
  tab.click("Watch them swim")

  change_to(tab, "smitten")
  expect tab.has_text(css(".coach"), "The two ends still know each other.")
  change_to(tab, "choosy")
  expect tab.count(css("dialog")) == 0 and not tab.has_text(css(".coach"), "must last")
  tab.click("See your ring")
  expect tab.texts(css("dialog h2")) == ["A ring species, in 1 season!"]
}

test "the chosen ducks and the save are left alone, unless another temperament is confirmed" {
  tab = open_first_valley()
  click_each(tab, ["Pip", "Mabel"])
  save = tab.stored(:local, "valley")
  for (temperament, way_out) in [
    ("smitten", "Cancel"), ("smitten", "escape"), ("choosy", "Confirm"),
  ] {
    pick(tab, temperament)
    if way_out == "escape" { tab.press(way_out) } else { tab.click(way_out) }
    expect chosen_ducks(tab) == ["Pip", "Mabel"] and tab.stored(:local, "valley") == save
    expect tab.is_focused("Change")
  }

  change_to(tab, "smitten")
  expect chosen_ducks(tab) == []
}

test "Change is off while looking back, and while a clutch is waiting" {
  tab = open_first_valley()
  tab.click("Look back")
  expect tab.is_disabled("Change")
  click_each(tab, ["Back to the game", "Pip", "Mabel"])
  expect tab.is_enabled("Change")
  tab.click("Hatch their clutch")
  expect tab.is_disabled("Change")
  ending: List<Text> =
    each(["Keep none", "Let them go"], ["Fern", "Gus", "Settle them in Willow Pool"])
  click_each(tab, ending)
  expect tab.is_enabled("Change")
}

test "a change is made by keyboard on a phone, and a second tab follows it" {
  tab = open_first_valley()
  other = open_tab("/")
  other.click("Pip")
  tab.resize(360, 700)
  expect not tab.overflows_horizontally(css("html"))
  for key in ["tab", "enter"] { tab.press(key) }
  expect marked(tab) == ["Up to 2 differences"] and not tab.overflows_horizontally(css("dialog"))
  for key in ["tab", "tab", "space", "tab", "tab", "tab", "enter"] { tab.press(key) }
  wait(200ms)
  expect tab.is_focused("Change") and chosen_ducks(other) == []
  for either in [tab, other] {
    expect either.texts(css("#rule")) == ["Ducks pair with up to 3 differences."]
    either.click("New valley")
    expect marked(either) == ["Up to 3 differences"]
  }
}

test "a clutch that hatches in another tab stops a change, whether or not this tab hears of it" {
  tab = open_first_valley()
  pick(tab, "fussy")
  other = open_tab("/", browser: "other")
  click_each(other, ["Mabel", "Wren", "Hatch their clutch"])
  is_heard = each(true, false)
  tab.store(:local, "valley", other.stored(:local, "valley"), is_heard: is_heard)
  wait(200ms)
  if not is_heard { tab.click("Confirm") }
  expect tab.count(css("dialog")) == 0 and tab.is_focused(css("#step-title"))
  expect tab.stored(:local, "valley") == other.stored(:local, "valley")
}

test "the guide mentions Change, and gives the new number" {
  tab = open_first_valley()
  change_to(tab, "smitten")
  tab.click("How to play")
  expect tab.has_text(css("dialog"), "no more than 4 moves")
  expect tab.has_text(
    css("dialog"),
    "Change, at the top of the page, makes your ducks more or less",
  )
}
