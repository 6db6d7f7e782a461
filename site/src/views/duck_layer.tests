import test_tabs { BoundingBox, BrowserTab, css, wait }
import ../art/answers { answer_radius, answer_spot }
import ../art/layout
import ../art/point { at }
import ../helpers { chosen_ducks, click_each, click_map, go_to_season, map_color, open_game }
import ../rules/encounter { Encounter }
import ../rules/fixtures { after_idle_season, after_short_game, dancer, two_ponds, valley_of }
import ../rules/valley { Valley }

test "a duck is drawn in its own pond, and can be chosen there" with test_tabs {
  tab = open_game(valley_of(two_ponds))
  wait(3s)
  expect map_color(tab, "#ducks", at(132.0, 252.0)).a == 255
  expect map_color(tab, "#ducks", at(788.0, 252.0)).a == 0
  click_map(tab, at(132.0, 252.0))
  expect chosen_ducks(tab) == ["Pip"]
}

// Whether a red cross is beside the spot where a visitor lands, in one of the three northern ponds.
fn shows_refusal(tab: BrowserTab, from: Place, to: Place) -> Bool {
  side = if layout.center(from).x > layout.center(to).x { 1.0 } else { -1.0 }
  landing = layout.center(to).moved(97.0 * side, -15.0)
  color =
    map_color(tab, "#ducks", landing.moved(45.0 * side, if to == :home { -40.0 } else { -26.0 }))
  (color.r, color.g) == (0xbb, 0x2f)
}

test "a visitor is seen to fly over, be refused and go home" with test_tabs {
  saved = after_idle_season(["", "", "ssss", "bbbb bbbb"])
  visit = saved.last_visits()[0]
  tab = open_game(saved)
  wait(5500ms)
  expect shows_refusal(tab, visit.from, visit.to) and not shows_refusal(tab, visit.to, visit.from)
  wait(3s)
  expect not shows_refusal(tab, visit.from, visit.to)
}

fn visitor_names(saved: Valley) -> List<Text> {
  saved.last_visits().map(visit => "{visit.pair.first.name()} to {visit.to.title}")
}

// Watches the map until the visits are over, for the ponds that refuse a visitor from home.
fn refusals_seen(saved: Valley) -> List<Place> {
  tab = open_game(saved)
  var seen = List<Place>()
  for _ in 0..14 {
    wait(1s)
    for pond in [Place.willow_pool, Place.alder_tarn] {
      if not seen.has(pond) and shows_refusal(tab, :home, pond) { seen.push(pond) }
    }
  }

  seen
}

// In these two, Pip lives in Willow Pool, and Mabel is the eldest at home.
test "a duck that visits twice in a season is seen in both ponds" with test_tabs {
  saved = after_idle_season(["", "", "ssss", "bbbb bbbb", "wwww"], seed: 6)
  expect visitor_names(saved) == ["Mabel to Willow Pool", "Mabel to Alder Tarn"]
  expect refusals_seen(saved) == [:willow_pool, :alder_tarn]
}

test "a visitor that has since flown off to make room is still seen to visit" with test_tabs {
  saved = after_idle_season(["", "", "ssss", "bbbb bbbb bbbb bbbb bbbb", "bbbb"], seed: 1)
  expect visitor_names(saved) == ["Mabel to Willow Pool", "Fern to Home Pond"]
  expect not saved.ring.ducks(:home).has(dancer(1, "bbbb"))
  expect refusals_seen(saved) == [:willow_pool]
}

test "a visitor has open water between it and a full pond's residents" with test_tabs {
  full = "ssss ssss ssss ssss ssss"
  saved = after_idle_season(["", "", full, "bbbb bbbb bbbb bbbb bbbb"])
  visit = saved.last_visits()[0]
  side = if visit.to == :home { -1.0 } else { 1.0 }
  tab = open_game(saved)
  wait(5500ms)
  colors = [32.0, 65.0, 97.0].map(
    x => map_color(tab, "#ducks", layout.center(visit.to).moved(side * x, -27.0))
  )
  expect colors.map(color => color.a == 255) == [true, false, true]
}

// Goes by the pink in the middle of a heart, or the red above the middle of a cross.
fn answer_shown(tab: BrowserTab, visit: Encounter) -> Str {
  spot = answer_spot(visit)
  (middle, top) = (map_color(tab, "#ducks", spot), map_color(tab, "#ducks", spot.moved(0.0, -8.0)))
  if (middle.r, middle.g) == (0xec, 0x5f) { return "heart" }
  if (top.r, top.g) == (0xbb, 0x2f) { "cross" } else { "nothing" }
}

// The whole of it is on the map, and it shares no pixel with a signpost or a badge.
fn expect_answer_in_sight(tab: BrowserTab, visit: Encounter) {
  map = tab.bounding_box(css(".map"))
  scale = map.width / layout.width
  corner = answer_spot(visit).moved(-answer_radius, -answer_radius)
  size = 2.0 * answer_radius
  expect 0.0 <= corner.x <= layout.width - size and 0.0 <= corner.y <= layout.height - size

  answer = BoundingBox {
    x: map.x + corner.x * scale,
    y: map.y + corner.y * scale,
    width: size * scale,
    height: size * scale,
  }

  labels = tab.texts(css(".map button"))
  var in_the_way = List<Text>()
  for at, box in tab.bounding_boxes(css(".map button")) {
    if box.overlaps(answer) {
      in_the_way.push("{labels[at]}, for a visit to {visit.to.title}")
    }
  }

  expect in_the_way == []
}

test "the hearts and crosses of the short game are in sight" with test_tabs {
  set_time_limit(120s)
  (width, height) = each((390, 750), (320, 568), (1366, 768))
  (ended, expected) = each(
    (4, "Bea’s cross in Alder Tarn, Olive’s heart in Home Pond, Wren’s heart in Alder Tarn"),
    (5, "Gus’s heart in Reed Marsh, Ivo’s cross in Lily Mere, Rue’s heart in Sunset Bay"),
  )
  saved = after_short_game(seasons: ended)
  tab = open_game(saved)
  tab.resize(width, height, pixel_ratio: 3.0)
  wait(5s)
  var seen = List<Text>()
  for visit in saved.last_visits() {
    seen.push("{visit.pair.first.name()}’s {answer_shown(tab, visit)} in {visit.to.title}")
    expect_answer_in_sight(tab, visit)
  }

  expect seen.sorted().join(", ") == expected
}

// Every pond is full, and every badge has two digits, so they're as wide as they get.
const full_ponds = ["bbbb bbbb bbbb bbbb bbbb"; 7]

// A scroll bar leaves 305 of a window's 320. The panel moves beside the map at 961.
const widths = [305, 320, 340, 360, 390, 430, 500, 564, 720, 960, 961, 1366, 1920]

test "on all 14 routes, a visitor's answer is in sight at any width" with test_tabs {
  set_time_limit(120s)
  var watched = List<Encounter>(), seed: u32 = 0
  while watched.size < 14 {
    seed += 1
    saved = after_idle_season(full_ponds, seed: seed)
    var unseen = saved.last_visits()
      .filter(visit => watched.all(other => (other.from, other.to) != (visit.from, visit.to)))
    if unseen.is_empty() { continue }

    watched.extend(unseen)
    tab = open_game(saved)
    for _ in 0..14 {
      if not unseen.is_empty() { wait(1s) }
      unseen.retain(visit => answer_shown(tab, visit) != "heart")
    }

    expect unseen == []
    tab.close()
  }

  tab = open_game(after_idle_season(full_ponds, seed: seed))
  for width in widths {
    tab.resize(width, 900)
    for visit in watched { expect_answer_in_sight(tab, visit) }
  }
}

// Watches the middle of the strait for as long as a lap takes, and counts its lanes that are used.
fn lanes_in_use(tab: BrowserTab) -> Int {
  var used = Set<Int>()
  for _ in 0..22 {
    wait(1s)
    for lane in [-20, 21] {
      if map_color(tab, "#ducks", layout.strait.moved(0.0, F64(lane))).a == 255 { used.add(lane) }
    }
  }

  used.size
}

test "the two ends only file past each other once the ring is won" with test_tabs {
  set_time_limit(120s)
  ponds = [
    "bbbb bbbb", "bbbb bbbb", "bbbs bbbs", "bbss bbss", "bsss bsss", "ssss ssss", "ssss ssss",
  ]
  tab = open_game(valley_of(ponds, temperament: :smitten))
  click_each(tab, ["Change", css("dialog strong", text: "choosy"), "Confirm"])
  expect tab.count(css(".goals .met")) == 3 and lanes_in_use(tab) == 0

  click_each(tab, ["Sunset Bay", "Pip", "Mabel", "Hatch their clutch", "Keep none", "Let them go"])
  tab.click("Watch them swim")
  wait(14s)
  expect lanes_in_use(tab) == 2

  tab.click("Look back")
  expect tab.texts(css("#past-title")) == ["End of season 1"] and lanes_in_use(tab) == 2
  go_to_season(tab, 0)
  expect lanes_in_use(tab) == 0
}
