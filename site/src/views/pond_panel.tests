import test_tabs { BrowserTab, css }
import ../helpers { open_game }
import ../rules/fixtures { after_short_game }

with test_tabs

// What has the focus is wholly in the window, and nothing lies over its top or its bottom.
fn expect_focus_in_sight(tab: BrowserTab, height: Int) {
  box = tab.bounding_box(css(":focus"))
  expect -0.5 <= box.y <= F64(height) - box.height + 0.5

  // This fails if anything else is there, and would scroll to a point that the panel cuts off.
  for y in [1.0, box.height - 1.0] { tab.point_at(css(":focus"), box.width / 2.0, y) }
  expect tab.bounding_box(css(":focus")) == box
}

// Presses a key until `last` has the focus, and gives the names of the buttons that it reached.
fn walk_to(tab: BrowserTab, key: Str, last: Str, height: Int) -> List<Text> {
  var reached = List<Text>()
  while not tab.is_focused(last) {
    tab.press(key)
    reached.push(tab.name_of(css("aside :focus")))
    expect_focus_in_sight(tab, height)
  }

  reached
}

test "on a short screen, Tab brings each button of a courtship and a clutch into sight" {
  set_time_limit(120s)
  (width, height) = each((1366, 625), (1280, 600))
  tab = open_game(after_short_game(seasons: 0))
  tab.resize(width, height)
  for name in ["Pip", "Mabel"] { tab.click(name) }
  tab.focus("Pip")
  expect walk_to(tab, "tab", "Hatch their clutch", height)[8..]
    == ["Pip’s family", "Mabel’s family", "How they parted", "Hatch their clutch"]
  expect walk_to(tab, "shift+tab", "Pip", height).size == 12

  for target in ["Hatch their clutch", "Fern", "Gus"] { tab.click(target) }
  tab.focus("On to Willow Pool")
  expect walk_to(tab, "tab", "Keep none", height).size == 16
  expect walk_to(tab, "shift+tab", "On to Willow Pool", height).size == 16
}
