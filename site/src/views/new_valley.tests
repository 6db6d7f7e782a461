import test_tabs { css }
import ../helpers { chosen_ducks, click_each, open_game }
import ../rules/fixtures { two_ponds, valley_of }

with test_tabs

test "a new valley starts afresh with the chosen rule, unless the player backs out" {
  tab = open_game(valley_of(two_ponds))
  click_each(tab, ["Willow Pool", "Pip", "New valley", "Stay here"])
  expect chosen_ducks(tab) == ["Pip"]

  click_each(tab, ["New valley", css("dialog button", showing: "Up to 1"), "Start over"])
  expect tab.texts(css("#rule, #step-title"))
    == ["Ducks pair with up to 1 difference.", "Home Pond"]
  expect tab.count(css(".duck[aria-pressed=false]")) == 4 and tab.count(css(".trail")) == 0
  tab.click("How to play")
  expect tab.has_text(css("dialog"), "no more than 1 move, added")
}
