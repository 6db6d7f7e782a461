import test_tabs { BrowserTab, css, wait }
import ../helpers { chosen_ducks, click_each, open_first_valley }

with test_tabs

const too_many = "A brood has at most 3 ducklings. Put one back first."
const too_far = "Reed Marsh is too far for a brood from Home Pond."

// Pip and Mabel's clutch in the first valley, with a full brood chosen.
fn choose_full_brood(width: Int, height: Int) -> BrowserTab {
  tab = open_first_valley()
  tab.resize(width, height)
  click_each(tab, ["Pip", "Mabel", "Hatch their clutch", "Fern", "Gus", "Hazel"])
  tab
}

// It's the only one, it's where a screen reader listens, and the whole of it is in the window.
fn expect_reminder(tab: BrowserTab, text: Str, width: Int, height: Int) {
  expect tab.texts(css("[aria-live] .toast > span")) == [text]
  box = tab.bounding_box(css(".toast"))
  expect 0.0 <= box.x <= F64(width) - box.width and 0.0 <= box.y <= F64(height) - box.height
}

test "on a phone, a fourth duckling gets one reminder, and the brood can be settled at once" {
  tab = choose_full_brood(390, 664)
  tab.scroll_by("Hazel", 0.0, 2000.0)
  for _ in 0..3 { tab.tap("Basil") }
  expect_reminder(tab, too_many, 390, 664)
  expect chosen_ducks(tab) == ["Fern", "Gus", "Hazel"]
  tab.tap("Settle them in Willow Pool")
  expect tab.texts(css("#season, #step-title")) == ["Season 2", "Willow Pool"]
}

test "on a phone, a pond that's too far gets one reminder, and the destination stays" {
  tab = choose_full_brood(390, 664)
  tab.scroll_by("Hazel", 0.0, -2000.0)
  for _ in 0..3 { tab.tap("Reed Marsh") }
  expect_reminder(tab, too_far, 390, 664)
  expect tab.texts(css(".signpost[aria-pressed=true]")) == ["Willow Pool"]
  expect tab.is_enabled("Settle them in Willow Pool")
}

// This doesn't scroll to the button, as a tap would.
fn provoke_reminder(tab: BrowserTab, is_too_far: Bool) -> Str {
  tab.fire_event(if is_too_far { "Reed Marsh" } else { "Basil" }, "click")
  if is_too_far { too_far } else { too_many }
}

test "however the page is scrolled, there's one reminder, clear of the map and the choices" {
  set_time_limit(120s)
  (width, height) = each((320, 568), (390, 664), (768, 1024), (1366, 625))
  tab = choose_full_brood(width, height)
  tab.scroll_by("Hazel", 0.0, -2000.0)
  for step in 0..12 {
    text = provoke_reminder(tab, step % 3 == 0)
    for distance in [0.0, 50.0] {
      scroll_page(tab, distance)
      expect_reminder(tab, text, width, height)
      reminder = tab.bounding_box(css(".toast"))
      expect not tab.bounding_boxes(css(".map, .duck, footer button"))
        .any(box => box.overlaps(reminder))
    }
  }
}

fn scroll_page(tab: BrowserTab, distance: F64) {
  tab.scroll_by(css("html"), 0.0, distance)
  wait(200ms)
}

test "in a window too short to keep it clear, a tap goes through the reminder" {
  tab = choose_full_brood(667, 300)
  scroll_page(tab, 2000.0)
  expect_reminder(tab, provoke_reminder(tab, false), 667, 300)
  reminder = tab.bounding_box(css(".toast"))
  covered = ["Basil", "Dot", "Fern"].filter(name => tab.bounding_box(name).overlaps(reminder))
  expect not covered.is_empty()

  // This fails if anything else would get the pointer there.
  for name in covered {
    for x in 1..20 {
      tab.point_at(name, tab.bounding_box(name).width * F64(x) / 20.0, 18.0)
    }
  }
}

test "a reminder goes five seconds after the last try, or when the player moves on" {
  tab = choose_full_brood(390, 664)
  for _ in 0..2 {
    tab.tap("Basil")
    wait(4s)
    expect_reminder(tab, too_many, 390, 664)
  }

  wait(2s)
  expect not tab.is_visible(too_many)
  tab.tap("Basil")
  expect_reminder(tab, too_many, 390, 664)
  tab.tap(each("Dismiss", "Settle them in Willow Pool", "Keep none", "Look back"))
  expect not tab.is_visible(too_many)
}
