import json
import test_tabs { BrowserTab, TestColor, css, in_row, open_blank_tab, wait }
import ./art/layout
import ./art/point { Point }
import ./rules/comparison { distance }
import ./rules/fixtures { after_short_game, initials_of, save_before_history, short_game }
import ./rules/place { Place }
import ./rules/ring { Pair, Ring }
import ./rules/valley { Valley }

// Opens the page on a saved game, with few frames so that waiting is cheap.
pub fn open_game(saved: Valley) -> BrowserTab { open_save(json.encode(saved)) }

pub fn open_save(save: Str) -> BrowserTab {
  tab = open_blank_tab()
  tab.store(:local, "valley", save)
  tab.visit("/")
  tab.set_frame_rate(5)
  wait(500ms)
  tab
}

pub fn open_first_valley() -> BrowserTab { open_game(Valley(1, :choosy)) }

// Clicks these targets in turn.
pub fn click_each(tab: BrowserTab, targets: [Text]) {
  for target in targets { tab.click(target) }
}

// Presses these buttons in turn by keyboard. "escape" stands for that key.
pub fn press_each(tab: BrowserTab, targets: [Text]) {
  for target in targets {
    if target == "escape" { tab.press(target) } else { tab.press_in(target, "enter") }
  }
}

fn map_scale(tab: BrowserTab) -> F64 { tab.bounding_box(css("#land")).width / 1000.0 }

pub fn map_color(tab: BrowserTab, layer: Str, spot: Point) -> TestColor {
  scale = map_scale(tab)
  tab.color_at(css(layer), spot.x * scale, spot.y * scale)
}

pub fn click_map(tab: BrowserTab, spot: Point) {
  scale = map_scale(tab)
  tab.point_at(css("#ducks"), spot.x * scale, spot.y * scale)
  tab.pointer_down()
  tab.pointer_up()
}

// The names of the ducks that are chosen in the panel's list.
pub fn chosen_ducks(tab: BrowserTab) -> List<Text> {
  tab.texts(css(".duck[aria-pressed=true] .name"))
}

// The initials of the tiles that are an element's children.
pub fn tiles_in(tab: BrowserTab, selector: Str) -> Text {
  var initials = ""
  for position in 1..=tab.count(css("{selector} > [role=img]")) {
    initials.add(tab.name_of(css("{selector} > :nth-child({position})")).first_bytes(1))
  }

  initials
}

// Expects a dialog to show this pair's refusal: both routines in full, with each difference marked.
pub fn expect_refusal(tab: BrowserTab, pair: Pair, allowed: Int) {
  gap = distance(pair.first.routine, pair.second.routine)
  expect tab.texts(css("dialog .verdict"))
    == ["They refuse. {gap} differences, with {allowed} allowed."]
  expect tab.texts(css("dialog .dancers span")) == [pair.first.name(), pair.second.name()]

  var top = "", bottom = "", marks = List<Text>()
  for column in 1..=tab.count(css("dialog .score li")) {
    // An n is for "no move".
    tiles = tiles_in(tab, "dialog .score li:nth-child({column})")
    (upper, lower) = (tiles[0], tiles[1])
    if upper != 'n' { top.push(upper) }
    if lower != 'n' { bottom.push(lower) }
    marks.push(
      if upper == lower {
        ""
      } else if upper == 'n' {
        "added"
      } else if lower == 'n' {
        "dropped"
      } else {
        "changed"
      }
    )
  }

  expect (top, bottom) == (initials_of(pair.first.routine), initials_of(pair.second.routine))
  expect tab.texts(css("dialog .score li")) == marks
  expect tab.texts(css("dialog .score .different")) == marks.filter(mark => mark != "")
  expect marks.count(mark => mark != "") == gap
}

const gold = TestColor { r: 0xf5, g: 0xbd, b: 0x2e, a: 255 }

// The ponds from which a golden ribbon is painted to the next.
pub fn ribbons(tab: BrowserTab) -> List<Place> {
  Place.all.filter(pond => map_color(tab, "#land", layout.waypoint(pond)) == gold)
}

// How far apart each duck of a pond is from each one in the next.
fn gaps_after(ponds: Ring, at: Int) -> List<Int> {
  (here, there) = (ponds.ducks(Place.all[at]), ponds.ducks(Place.all[(at + 1) % 7]))
  here.flat_map(first => there.map(second => distance(first.routine, second.routine)))
}

// Works out the whole map from the ducks' routines, without asking the ring for its links.
pub fn expect_map(tab: BrowserTab, ponds: Ring, allowed: Int) {
  var badges = List<Text>(), hearts = List<Text>(), linked = List<Place>()
  for at, pond in Place.all {
    gaps = gaps_after(ponds, at)
    willing = gaps.count(gap => gap <= allowed)
    if not gaps.is_empty() { badges.push("{willing}") }
    if willing > 0 {
      hearts.push("{willing}")
      linked.push(pond)
    }
  }

  expect ribbons(tab) == linked
  expect tab.texts(css(".trail")) == badges
  expect tab.texts(css(".trail.linked[aria-label$='are linked']")) == hearts
  expect tab.count(css(".trail.parted[aria-label$='are strangers']")) == badges.size - hearts.size

  settled = Place.all.count(pond => ponds.ducks(pond).size > 0)
  chain = linked.count(pond => pond != :east_end)
  apart = gaps_after(ponds, 6).min()
  ends = if apart is some(gap) { "{gap} apart, {allowed + 1} needed" } else { "Yet to meet" }
  expect tab.texts(css(".goals small")) == ["{settled} of 7 ponds", "{chain} of 6 links", ends]

  is_met = [settled == 7, chain == 6, (apart else 0) > allowed]
  for at, goal in ["Settle the ring", "Link the neighbors", "Part the two ends"] {
    expect tab.name_of(in_row(goal, css(".tick"))) == if is_met[at] { "Done" } else { "To do" }
  }
}

// Plays one season of the short game by clicks. Its clutch may have been hatched already.
pub fn click_through_season(tab: BrowserTab, season: Int) {
  (parents, nursery, brood, destination) = short_game[season - 1]
  if not tab.is_visible("Keep none") {
    tab.click(nursery.title)
    for name in parents.words() { tab.click(name) }
    tab.click("Hatch their clutch")
  }

  tab.click(css(".signpost", text: destination.title))
  for name in brood.words() {
    if tab.attribute(name, "aria-pressed") != "true" { tab.click(name) }
  }

  tab.click("Settle them in {destination.title}")
}

pub fn go_to_season(tab: BrowserTab, season: Int) {
  tab.type(css("#past-season"), "{season}")
  wait(400ms)
}

// The short game has just been won, perhaps after carrying on from a save with no history.
pub fn open_short_game(is_carried_on: Bool) -> BrowserTab {
  if not is_carried_on { return open_game(after_short_game()) }
  tab = open_save(save_before_history)
  for season in 5..=6 { click_through_season(tab, season) }
  tab.click("Watch them swim")
  tab
}
