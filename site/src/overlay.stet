// Which dialog is open over the valley, if any.
pub type Overlay = notebook | guide | new_valley | finale

pub var showing: Overlay? = none

pub fn show(chosen: Overlay) { @showing = chosen }

pub fn close() { @showing = none }
