import test_tabs { css }
import ./helpers { open_game }
import ./rules/fixtures { valley_of }

with test_tabs

test "the longest routines fit a phone" {
  tab = open_game(valley_of(["", "", "bbbbwwww bbbbwwss", "ssss"]))
  tab.resize(360, 700)
  for target in ["Willow Pool", "Pip", "Mabel", "Hatch their clutch"] {
    tab.click(target)
    expect not tab.overflows_horizontally(css("html, aside, .duck"))
  }
}

test "clicking at random breaks nothing" {
  set_time_limit(120s)
  tab = open_game(valley_of(["bbbb bbbs bsss", "bbbb", "wwww bbww", "bbbb bbbb", "", "", "ssss"]))
  tab.run_random_steps(60)
  tab.reload()
  expect tab.count(css(".signpost")) == 7
}
