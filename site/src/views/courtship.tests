import test_tabs { BrowserTab, TestColor, css, wait }
import ../helpers { click_each, open_game, tiles_in }
import ../rules/fixtures { limits, valley_of }

with test_tabs

fn introduce(routines: Str) -> BrowserTab {
  tab = open_game(valley_of(["", "", "", routines]))
  tab.click("Pip")
  tab.click("Mabel")
  tab
}

fn stage_color(tab: BrowserTab, x: F64, y: F64) -> TestColor {
  scale = tab.bounding_box(css(".stage canvas")).width / 400.0
  tab.color_at(css(".stage canvas"), x * scale, y * scale)
}

// The color just below the middle of the sign between the dancers.
fn sign_color(tab: BrowserTab) -> TestColor { stage_color(tab, 200.0, 32.0) }

// Whether the left duck's orange head is up, a cross is showing, and the right duck's head is up.
fn tableau(tab: BrowserTab) -> List<Bool> {
  colors = [
    stage_color(tab, 120.0, 48.0),
    stage_color(tab, 200.0, 40.0),
    stage_color(tab, 280.0, 48.0),
  ]
  colors.map(color => color.r > color.g + 40)
}

test "a refusal marks each added, dropped and changed move where it is" {
  tab = introduce("bwsbwwb sbwswws")
  expect tab.texts(css(".verdict")) == ["They refuse. 3 differences, with 2 allowed."]

  // An n is for "no move".
  columns = List.filled_by(8, index => tiles_in(tab, ".score li:nth-child({index + 1})"))
  expect columns == ["ns", "bb", "ww", "ss", "bn", "ww", "ww", "bs"]
  expect tab.texts(css(".score li")) == ["added", "", "", "", "dropped", "", "", "changed"]
  expect tab.texts(css(".different")) == ["added", "dropped", "changed"]
  wait(9s)
  expect sign_color(tab) == TestColor { r: 0xbb, g: 0x2f, b: 0x2a, a: 255 }
}

test "a pair at the limit is willing, and the dance can be played again" {
  tab = introduce("bbbb bbss")
  expect tab.texts(css(".verdict")) == ["They pair. 2 differences, with 2 allowed."]
  wait(6s)
  expect sign_color(tab) == TestColor { r: 0xec, g: 0x5f, b: 0x86, a: 255 }
  expect tab.count(css(".playing")) == 0
  tab.click("Play it again")
  wait(1200ms)
  expect tab.count(css(".playing:nth-child(2)")) == 1
}

test "a dance with all three moves plays to its end with the sound on" {
  tab = introduce("bwsb bwsb")
  tab.click("Sound is off")
  tab.click("Play it again")
  wait(6s)
  expect sign_color(tab) == TestColor { r: 0xec, g: 0x5f, b: 0x86, a: 255 }
  tab.click("Sound is on")
  expect tab.is_visible("Sound is off")
}

test "each duck dances its own move, and a cross shows only while they differ" {
  tab = introduce("bbbb bwbb")
  tab.set_frame_rate(30)
  tab.click("Play it again")
  wait(400ms)
  expect tableau(tab) == [false, false, false]
  wait(700ms)
  expect tableau(tab) == [false, true, true]
}

test "each temperament pairs at its own limit, and refuses at one more" {
  (temperament, allowed) = limits[each(0..4)]
  (at_limit, past_limit) =
    ("s".repeat(allowed).pad_end(6, fill: 'b'), "w".repeat(allowed + 1).pad_end(6, fill: 'b'))
  tab = open_game(
    valley_of(["", "", "", "bbbbbb {at_limit} {past_limit}"], temperament: temperament)
  )
  click_each(tab, ["Pip", "Mabel"])
  expect tab.texts(css(".verdict strong")) == ["They pair."]
    and tab.is_enabled("Hatch their clutch")
  expect tab.count(css(".different")) == allowed
  tab.click("Otto")
  expect tab.texts(css(".verdict"))
    == ["They refuse. {allowed + 1} differences, with {allowed} allowed."]
  expect tab.count(css(".different")) == allowed + 1 and tab.is_disabled("Hatch their clutch")
}
