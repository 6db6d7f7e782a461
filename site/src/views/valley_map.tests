import json
import test_tabs { TestColor, css, wait }
import ../art/point { at }
import ../helpers { expect_map, map_color, open_game, ribbons }
import ../rules/duck { Temperament }
import ../rules/fixtures { follow_advice, limits, two_ponds, valley_of }
import ../rules/valley { Valley }

with test_tabs

// From the west, the closest pairs differ by 2, 3, 0 and 6. Lily Mere is empty, and the ends differ
// by 1.
const patchy = ["wwww bbbb", "bbss", "wwsw", "wwsw ssss", "bbbbbb", "", "bbbs wwss"]

test "ponds are shown as linked exactly when they hold a willing pair" {
  tab = open_game(valley_of(patchy))
  expect ribbons(tab) == [:west_end, :willow_pool, :east_end]
  expect tab.texts(css(".trail")) == ["1", "0", "1", "0", "2"]
  expect tab.texts(css(".trail.linked")) == ["1", "1", "2"]
  expect tab.texts(css(".goals small")) == ["6 of 7 ponds", "2 of 6 links", "1 apart, 3 needed"]
  expect tab.count(css(".goals .met")) == 0
}

test "the ribbons follow the ducks" {
  tab = open_game(valley_of(patchy))
  later = valley_of(["bbbb", "ssss", "ssss", "ssss", "ssss", "ssss", "ssss"])
  tab.store(:local, "valley", json.encode(later))
  wait(500ms)
  expect ribbons(tab) == [:reed_marsh, :willow_pool, :home, :alder_tarn, :lily_mere]
  expect tab.texts(css(".goals .met strong")) == ["Settle the ring", "Part the two ends"]
}

test "a badge plays the closest pair of its two ponds" {
  tab = open_game(valley_of(patchy))
  tab.click("Sunset Bay and Reed Marsh are linked")
  expect tab.texts(css("dialog .dancers span")) == ["Mabel", "Otto"]
  tab.press("escape")
  tab.click("Reed Marsh and Willow Pool are strangers")
  expect tab.texts(css("dialog .score li")) == ["changed", "changed", "", "changed"]
}

// Two of these routines differ by as many moves as their numbers of splashes do. So from the west,
// the closest pairs differ by 1, 2, 3, 4, 5 and 0, and the two ends by 3.
const ladder = [
  "bbbbbbbb bbbbbbbb",
  "sbbbbbbb sbbbbbbb sbbbbbbb",
  "sssbbbbb",
  "ssssssbb sssssssb",
  "ssbbbbbb",
  "sssssssb ssssssss",
  "sssbbbbb sssssssb",
]

test "each temperament has its own ribbons, badges and goals in the same ponds" {
  (temperament, badges, links, ends, are_parted) = each(
    (Temperament.fussy, "6 0 0 0 0 2 0", "2 of 6 links", "3 apart, 2 needed", true),
    (Temperament.choosy, "6 3 0 0 0 2 0", "3 of 6 links", "3 apart, 3 needed", true),
    (Temperament.easygoing, "6 3 1 0 0 2 2", "4 of 6 links", "3 apart, 4 needed", false),
    (Temperament.smitten, "6 3 2 1 0 3 2", "5 of 6 links", "3 apart, 5 needed", false),
  )
  tab = open_game(valley_of(ladder, temperament: temperament))
  counts = tab.texts(css(".trail"))
  expect counts.join(" ") == badges
  expect ribbons(tab) == Place.all.filter(pond => counts[Int(pond)] != "0")
  expect tab.texts(css(".goals small")) == ["7 of 7 ponds", links, ends]
  expect tab.count(css(".goals .met", showing: "Part the two ends"))
    == if are_parted { 1 } else { 0 }
}

test "a badge between two full ponds counts up to twenty-five" {
  tab = open_game(valley_of([
    "bbbb bbbb bbbb bbbb bbbb",
    "bbbb bbbb bbbb bbbb bbbb",
    "bbbb bbbb ssss",
  ]))
  expect tab.texts(css(".trail")) == ["25", "10"]
  tab.hover("Sunset Bay and Reed Marsh are linked")
  wait(1s)
  expect tab.is_visible("25 willing pairs. Click to watch the closest two ducks.")
}

test "the map is right in every season of a game, for each temperament" {
  set_time_limit(120s)
  (temperament, allowed) = limits[each(0..4)]
  var saved = Valley(3, temperament)
  tab = open_game(saved)
  expect_map(tab, saved.ring, allowed)
  while saved.completed_in is none {
    follow_advice(edit saved)
    tab.store(:local, "valley", json.encode(saved))
    wait(400ms)
    expect_map(tab, saved.ring, allowed)
  }
}

test "the map is painted afresh when the window changes size" {
  tab = open_game(valley_of(two_ponds))
  tab.resize(516, 900, pixel_ratio: 2.0)
  wait(500ms)
  expect tab.attribute(css("#land"), "width") == "1000"
  expect map_color(tab, "#land", at(500.0, 168.0)) == TestColor { r: 160, g: 216, b: 228, a: 255 }
}
