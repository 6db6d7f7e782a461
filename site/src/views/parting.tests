import test_tabs { BrowserTab, css, wait }
import ../helpers { click_each, open_game, open_short_game, press_each, tiles_in }
import ../rules/fixtures { after_short_game, initials_of, long_game, named }

with test_tabs

fn in_line(line: Int, selector: Str) -> Text { ".lines > :nth-child({line}) {selector}" }

fn names(tab: BrowserTab, line: Int) -> Text { tab.texts(css(in_line(line, "button"))).join(" ") }

// How many differences are marked on each duck of a line.
fn marks(tab: BrowserTab, line: Int) -> List<Int> {
  tab.texts(css(in_line(line, "button"))).map(
    name => tab.count(
      css(in_line(line, ".generation:has([aria-label='{name}’s family']) .different"))
    )
  )
}

test "the finale tells how its two strangers parted" {
  tab = open_short_game(each(false, true))
  click_each(tab, ["See your ring", "How they parted"])
  expect tab.texts(css("#family-title, .ancestor"))
    == ["How Lupin and Kelda parted", "Their last shared ancestor is Pip."]
  expect (names(tab, 1), marks(tab, 1)) == ("Pip Moss Wilf Lupin", [0, 3, 0, 0])
  expect (names(tab, 2), marks(tab, 2)) == ("Pip Gus Rue Kelda", [0, 2, 2, 1])
  expect tab.texts(css(in_line(2, ".hatched")))
    == ["A founder", "Season 1, Home Pond", "Season 3, Willow Pool", "Season 5, Sunset Bay"]
  expect tab.texts(css(in_line(2, ".apart")))
    == ["2 differences from Pip", "2 differences from Gus", "1 difference from Rue"]

  moss = in_line(1, ".generation:has([aria-label='Moss’s family']) .score")
  shown = List.filled_by(
    tab.count(css("{moss} li")),
    at => tiles_in(tab, "{moss} li:nth-child({at + 1})"),
  )
  expect shown.join("") == initials_of(named(after_short_game(), "Moss").routine)

  press_each(tab, ["Rue’s family", "Back"])
  expect names(tab, 2) == "Pip Gus Rue Kelda"
  tab.press("escape")
  expect tab.is_focused("How they parted") and tab.is_visible("Watch them swim")
}

test "from the notebook, a duck can be the ancestor itself" {
  tab = open_short_game(each(false, true))
  click_each(tab, ["Notebook", "Replay: Puck refused Hazel", "How they parted"])
  expect tab.texts(css(".ancestor")) == ["Their last shared ancestor is Hazel."]
  expect (names(tab, 1), names(tab, 2)) == ("Hazel", "Hazel Olive Puck")
  expect tab.texts(css(in_line(1, ".hatched"))) == ["Season 1, Home Pond"]
}

test "two ducks with no shared ancestor are each traced to a founder" {
  tab = open_short_game(each(false, true))
  tab.click("Notebook")
  tab.click(css("dialog .entries button[aria-label*=Wren][aria-label*=Gus]"))
  tab.click("How they parted")
  expect tab.texts(css(".ancestor")) == ["They share no ancestor, so each is traced to a founder."]
  expect (names(tab, 1), names(tab, 2)) == ("Wren", "Mabel Gus")
}

test "long lines are drawn as they come into view, and can be followed to the end by keyboard" {
  set_time_limit(120s)
  tab = open_game(long_game(200))
  click_each(tab, ["Sunrise Bay and Sunset Bay are strangers", "How they parted"])
  expect tab.count(css(".generation")) < 60 and tab.count(css(".generation.last")) == 0
  for _ in 0..3 {
    tab.press("end")
    wait(1s)
  }

  expect tab.count(css(".generation.last")) == 2
}

test "history and families fit a phone" {
  tab = open_game(long_game(8))
  tab.resize(360, 700)
  for target in [
    "Look back",
    "Sunset Bay",
    "Sunrise Bay and Sunset Bay are strangers",
    "How they parted",
    css(in_line(1, ".last button")),
  ] {
    tab.click(target)
    expect not tab.overflows_horizontally(css("html, aside, .duck, dialog, .subject, .score"))
  }
}
