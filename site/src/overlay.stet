// Which dialog is open over the valley, if any.
pub type Overlay = notebook | guide | new_valley | change_temperament | finale

pub var showing: Overlay? = none

// A dialog gives the focus back to the button that opened it. If that has gone, this id takes it.
var focus_afterward: Text? = none

pub fn show(chosen: Overlay) { @showing = chosen }

pub fn focus_on_close(id: Str) { @focus_afterward = id }

pub fn close() {
  @showing = none
  if @focus_afterward.take() is some(id) { Window.focus(id) }
}
