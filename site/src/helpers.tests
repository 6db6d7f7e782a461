import json
import test_tabs { BrowserTab, TestColor, css, open_blank_tab, wait }
import ./art/point { Point }
import ./rules/valley { Valley }

// Opens the page on a saved game, with few frames so that waiting is cheap.
pub fn open_game(saved: Valley) -> BrowserTab {
  tab = open_blank_tab()
  tab.store(:local, "valley", json.encode(saved))
  tab.visit("/")
  tab.set_frame_rate(5)
  wait(500ms)
  tab
}

fn map_scale(tab: BrowserTab) -> F64 { tab.bounding_box(css("#land")).width / 1000.0 }

pub fn map_color(tab: BrowserTab, layer: Str, spot: Point) -> TestColor {
  scale = map_scale(tab)
  tab.color_at(css(layer), spot.x * scale, spot.y * scale)
}

pub fn click_map(tab: BrowserTab, spot: Point) {
  scale = map_scale(tab)
  tab.point_at(css("#ducks"), spot.x * scale, spot.y * scale)
  tab.pointer_down()
  tab.pointer_up()
}

// The initials of the tiles that are an element's children.
pub fn tiles_in(tab: BrowserTab, selector: Str) -> Text {
  var initials = ""
  for position in 1..=tab.count(css("{selector} > [role=img]")) {
    initials.add(tab.name_of(css("{selector} > :nth-child({position})")).first_bytes(1))
  }

  initials
}
