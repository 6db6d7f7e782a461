// Whatever has the focus is in sight, in every panel. overlay.tests has where a dialog leaves it.
import test_tabs { BrowserTab, css }
import ./helpers { click_each, open_first_valley, open_game }
import ./rules/fixtures { after_short_game }

with test_tabs

// What has the focus is wholly in the window and the panel, and clear of whatever stays in view as
// they scroll. A box may be out by part of a pixel, since scrolling goes by whole ones.
fn expect_focus_in_sight(tab: BrowserTab, height: Int) {
  (box, panel) = (tab.bounding_box(css("aside :focus")), tab.bounding_box(css("aside")))
  expect max(panel.y, 0.0) - 0.5 <= box.y
  expect box.y + box.height <= min(panel.y + panel.height, F64(height)) + 0.5
  covers = tab.bounding_boxes(css(":is(header, footer, .when):not(:focus-within)"))
  is_on_top = tab.count(css(":is(footer, .when) :focus")) == 1
  expect is_on_top or not covers.any(cover => cover.overlaps(box))
}

// Presses a key until `last` has the focus, and gives the names of the buttons that it reached.
fn walk_to(tab: BrowserTab, key: Str, last: Str, height: Int) -> List<Text> {
  var reached = List<Text>()
  while not tab.is_focused(last) {
    tab.press(key)
    reached.push(tab.name_of(css("aside :focus")))
    expect_focus_in_sight(tab, height)
  }

  reached
}

test "on a short screen, Tab brings each button of a courtship and a clutch into sight" {
  set_time_limit(120s)
  (width, height) = each((1366, 625), (1280, 600))
  tab = open_first_valley()
  tab.resize(width, height)
  click_each(tab, ["Pip", "Mabel"])
  tab.focus("Pip")
  expect walk_to(tab, "tab", "Hatch their clutch", height)[8..]
    == ["Pip’s family", "Mabel’s family", "How they parted", "Hatch their clutch"]
  expect walk_to(tab, "shift+tab", "Pip", height).size == 12

  click_each(tab, ["Hatch their clutch", "Fern", "Gus"])
  tab.focus("On to Willow Pool")
  expect walk_to(tab, "tab", "Keep none", height).size == 16
  expect walk_to(tab, "shift+tab", "On to Willow Pool", height).size == 16
}

test "in each panel and size of window, whatever Tab or Shift+Tab reaches is in sight" {
  set_time_limit(120s)
  (width, height) = each((1366, 700), (1000, 480), (667, 320), (320, 568))
  tab = open_game(after_short_game(seasons: 5))
  tab.resize(width, height)

  // A full pond and its visitors, a refusal, a willing pair, a clutch with its brood, and the past.
  ways_on: List<List<Text>> = [
    ["Home Pond"],
    ["Willow Pool", "Gus", "Hazel"],
    ["Lily Mere", "Wilf", "Zia"],
    ["Hatch their clutch", "Lupin", "Midge"],
    ["Look back"],
  ]
  for targets in ways_on {
    click_each(tab, targets)
    tab.press_in(css("[aria-label^='Alder Tarn and Lily Mere']"), "tab")
    stops = tab.count(css("aside :is(button, input):enabled"))
    expect_focus_in_sight(tab, height)
    for key in ["tab", "shift+tab"] {
      for _ in 1..stops {
        tab.press(key)
        expect_focus_in_sight(tab, height)
      }
    }
  }
}
