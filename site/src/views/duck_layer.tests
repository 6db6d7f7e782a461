import test_tabs { BrowserTab, wait }
import ../helpers { map_color, open_game }
import ../rules/fixtures { dancer, valley_of }
import ../rules/ring { Pair }

// Whether a red cross hangs over the spot where a visitor lands.
fn shows_refusal(tab: BrowserTab, from: Place, to: Place) -> Bool {
  landing = layout.center(to).toward(layout.center(from), 0.1)
  color = map_color(tab, "#ducks", landing.moved(0.0, -66.0))
  (color.r, color.g) == (0xbb, 0x2f)
}

test "a visitor is seen to fly over, be refused and go home" with test_tabs {
  var saved = valley_of(["", "", "ssss", "bbbb bbbb"])
  saved.court(:home, Pair { first: dancer(1, "bbbb"), second: dancer(2, "bbbb") })
  saved.release()
  visit = saved.last_visits()[0]
  tab = open_game(saved)
  wait(5500ms)
  expect shows_refusal(tab, visit.from, visit.to) and not shows_refusal(tab, visit.to, visit.from)
  wait(3s)
  expect not shows_refusal(tab, visit.from, visit.to)
}
