import json
import test_tabs { BrowserTab, TestColor, css, open_blank_tab, wait }
import ./art/point { Point }
import ./rules/comparison { distance }
import ./rules/fixtures { initials_of }
import ./rules/ring { Pair }
import ./rules/valley { Valley }

// Opens the page on a saved game, with few frames so that waiting is cheap.
pub fn open_game(saved: Valley) -> BrowserTab {
  tab = open_blank_tab()
  tab.store(:local, "valley", json.encode(saved))
  tab.visit("/")
  tab.set_frame_rate(5)
  wait(500ms)
  tab
}

fn map_scale(tab: BrowserTab) -> F64 { tab.bounding_box(css("#land")).width / 1000.0 }

pub fn map_color(tab: BrowserTab, layer: Str, spot: Point) -> TestColor {
  scale = map_scale(tab)
  tab.color_at(css(layer), spot.x * scale, spot.y * scale)
}

pub fn click_map(tab: BrowserTab, spot: Point) {
  scale = map_scale(tab)
  tab.point_at(css("#ducks"), spot.x * scale, spot.y * scale)
  tab.pointer_down()
  tab.pointer_up()
}

// The initials of the tiles that are an element's children.
pub fn tiles_in(tab: BrowserTab, selector: Str) -> Text {
  var initials = ""
  for position in 1..=tab.count(css("{selector} > [role=img]")) {
    initials.add(tab.name_of(css("{selector} > :nth-child({position})")).first_bytes(1))
  }

  initials
}

// Expects a dialog to show this pair's refusal: both routines in full, with each difference marked.
pub fn expect_refusal(tab: BrowserTab, pair: Pair, allowed: Int) {
  gap = distance(pair.first.routine, pair.second.routine)
  expect tab.texts(css("dialog .verdict"))
    == ["They refuse. {gap} differences, with {allowed} allowed."]
  expect tab.texts(css("dialog .dancers span")) == [pair.first.name(), pair.second.name()]

  var top = "", bottom = "", marks = List<Text>()
  for column in 1..=tab.count(css("dialog .score li")) {
    // An n is for "no move".
    tiles = tiles_in(tab, "dialog .score li:nth-child({column})")
    (upper, lower) = (tiles[0], tiles[1])
    if upper != 'n' { top.push(upper) }
    if lower != 'n' { bottom.push(lower) }
    marks.push(
      if upper == lower {
        ""
      } else if upper == 'n' {
        "added"
      } else if lower == 'n' {
        "dropped"
      } else {
        "changed"
      }
    )
  }

  expect (top, bottom) == (initials_of(pair.first.routine), initials_of(pair.second.routine))
  expect tab.texts(css("dialog .score li")) == marks
  expect tab.texts(css("dialog .score .different")) == marks.filter(mark => mark != "")
  expect marks.count(mark => mark != "") == gap
}
