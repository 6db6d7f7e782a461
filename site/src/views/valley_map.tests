import json
import test_tabs { BrowserTab, TestColor, css, wait }
import ../helpers { map_color, open_game }
import ../rules/fixtures { valley_of }

with test_tabs

const gold = TestColor { r: 0xf5, g: 0xbd, b: 0x2e, a: 255 }

// The ponds from which a golden ribbon is painted to the next.
fn ribbons(tab: BrowserTab) -> List<Place> {
  Place.all.filter(pond => map_color(tab, "#land", layout.waypoint(pond)) == gold)
}

// From the west, the closest pairs differ by 2, 3, 0 and 6. Lily Mere is empty, and the ends differ
// by 1.
const patchy = ["wwww bbbb", "bbss", "wwsw", "wwsw ssss", "bbbbbb", "", "bbbs wwss"]

test "ponds are shown as linked exactly when they hold a willing pair" {
  tab = open_game(valley_of(patchy))
  expect ribbons(tab) == [:west_end, :willow_pool, :east_end]
  expect tab.texts(css(".trail")) == ["1", "0", "1", "0", "2"]
  expect tab.texts(css(".trail.linked")) == ["1", "1", "2"]
  expect tab.texts(css(".goals small")) == ["6 of 7 ponds", "2 of 6 links", "1 apart, 3 needed"]
  expect tab.count(css(".goals .met")) == 0
}

test "the ribbons follow the ducks" {
  tab = open_game(valley_of(patchy))
  later = valley_of(["bbbb", "ssss", "ssss", "ssss", "ssss", "ssss", "ssss"])
  tab.store(:local, "valley", json.encode(later))
  wait(500ms)
  expect ribbons(tab) == [:reed_marsh, :willow_pool, :home, :alder_tarn, :lily_mere]
  expect tab.texts(css(".goals .met strong")) == ["Settle the ring", "Part the two ends"]
}

test "a badge plays the closest pair of its two ponds" {
  tab = open_game(valley_of(patchy))
  tab.click("Sunset Bay and Reed Marsh are linked")
  expect tab.texts(css("dialog .dancers span")) == ["Mabel", "Otto"]
  tab.press("escape")
  tab.click("Reed Marsh and Willow Pool are strangers")
  expect tab.texts(css("dialog .score li")) == ["changed", "changed", "", "changed"]
}
