// Whether the page shows the past in place of the game, and which season. What's chosen in the game
// stays as it is.
import ./game
import ./views/reminder

pub var is_on = false
var chosen = 0

pub live past = game.current.history()
pub live temperaments = game.current.past_temperaments()

// Another tab may replace the save with one that doesn't have the chosen season.
pub live season = if @past.first_season <= @chosen <= @past.last_season() {
  @chosen
} else {
  @past.last_season()
}

// The temperament that the page is showing: that season's, or else today's.
pub live temperament = if @is_on {
  @temperaments[@season - @past.first_season]
} else {
  game.current.temperament
}

// A new valley, even from another tab, has a history of its own.
task follow_new_valley {
  restart on game.current.seed

  @chosen = @past.last_season()
}

pub fn go_to(wanted: Int) { @chosen = wanted }

pub fn start() {
  @is_on = true
  @chosen = @past.last_season()
  reminder.dismiss()
  Window.focus("past-season")
}

pub fn leave() {
  @is_on = false
  Window.focus("look-back")
}
