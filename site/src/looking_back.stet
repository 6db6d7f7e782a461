// Whether the page shows the past in place of the game. What's chosen in the game stays as it is.
pub var is_on = false

pub fn start() {
  @is_on = true
  Window.focus("past-season")
}

pub fn leave() {
  @is_on = false
  Window.focus("look-back")
}
