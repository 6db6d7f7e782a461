import test_tabs { BrowserTab, wait }
import ../helpers { map_color, open_game }
import ../rules/fixtures { dancer, valley_of }
import ../rules/ring { Pair }
import ../rules/valley { Valley }

// Whether a red cross hangs over the spot where a visitor lands.
fn shows_refusal(tab: BrowserTab, from: Place, to: Place) -> Bool {
  is_from_right = layout.center(from).x > layout.center(to).x
  landing = layout.center(to).moved(if is_from_right { 97.0 } else { -97.0 }, -15.0)
  color = map_color(tab, "#ducks", landing.moved(0.0, -66.0))
  (color.r, color.g) == (0xbb, 0x2f)
}

test "a visitor is seen to fly over, be refused and go home" with test_tabs {
  var saved = valley_of(["", "", "ssss", "bbbb bbbb"])
  saved.court(:home, Pair { first: dancer(1, "bbbb"), second: dancer(2, "bbbb") })
  saved.release()
  visit = saved.last_visits()[0]
  tab = open_game(saved)
  wait(5500ms)
  expect shows_refusal(tab, visit.from, visit.to) and not shows_refusal(tab, visit.to, visit.from)
  wait(3s)
  expect not shows_refusal(tab, visit.from, visit.to)
}

// Pip lives in Willow Pool, and Mabel is the eldest at home. A clutch has just been let go.
fn after_visits(ponds: [Str], seed: u32) -> Valley {
  var saved = valley_of(ponds, seed: seed)
  saved.court(:home, Pair { first: dancer(1, "bbbb"), second: dancer(2, "bbbb") })
  saved.release()
  saved
}

fn visitor_names(saved: Valley) -> List<Text> {
  saved.last_visits().map(visit => "{visit.pair.first.name()} to {visit.to.title}")
}

// Watches the map until the visits are over, for the ponds that refuse a visitor from home.
fn refusals_seen(saved: Valley) -> List<Place> {
  tab = open_game(saved)
  var seen = List<Place>()
  for _ in 0..14 {
    wait(1s)
    for pond in [Place.willow_pool, Place.alder_tarn] {
      if not seen.has(pond) and shows_refusal(tab, :home, pond) { seen.push(pond) }
    }
  }

  seen
}

test "a duck that visits twice in a season is seen in both ponds" with test_tabs {
  saved = after_visits(["", "", "ssss", "bbbb bbbb", "wwww"], 6)
  expect visitor_names(saved) == ["Mabel to Willow Pool", "Mabel to Alder Tarn"]
  expect refusals_seen(saved) == [:willow_pool, :alder_tarn]
}

test "a visitor that has since flown off to make room is still seen to visit" with test_tabs {
  saved = after_visits(["", "", "ssss", "bbbb bbbb bbbb bbbb bbbb", "bbbb"], 1)
  expect visitor_names(saved) == ["Mabel to Willow Pool", "Fern to Home Pond"]
  expect not saved.ring.ducks(:home).has(dancer(1, "bbbb"))
  expect refusals_seen(saved) == [:willow_pool]
}

test "a visitor has open water between it and a full pond's residents" with test_tabs {
  full = "ssss ssss ssss ssss ssss"
  var saved = valley_of(["", "", full, "bbbb bbbb bbbb bbbb bbbb"])
  saved.court(:home, Pair { first: dancer(5, "bbbb"), second: dancer(6, "bbbb") })
  saved.release()
  visit = saved.last_visits()[0]
  side = if visit.to == :home { -1.0 } else { 1.0 }
  tab = open_game(saved)
  wait(5500ms)
  colors = [32.0, 65.0, 97.0].map(
    x => map_color(tab, "#ducks", layout.center(visit.to).moved(side * x, -27.0))
  )
  expect colors.map(color => color.a == 255) == [true, false, true]
}
