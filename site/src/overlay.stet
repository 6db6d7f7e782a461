// Which dialogs are open over the valley, and where the focus goes after them. The question about
// letting a clutch go isn't among them, since widgets/dialog keeps that itself.
import ./rules/duck { Duck, Temperament }
import ./rules/encounter { Encounter }
import ./rules/ring { Pair }
import ./views/step_title

// Another tab may start a new valley under a replay or a family, so each keeps what it shows.
pub type Overlay =
  | notebook
  | guide
  | new_valley
  | change_temperament
  | finale
  | replay(Replay)
  | family(notebook: List<Encounter>, topic: Topic)

pub data Replay {
  title: Text,
  caption: Text,
  pair: Pair,
  temperament: Temperament,
  notebook: List<Encounter>,
}

pub type Topic = family(Duck) | parting(Pair)

// A replay can open over another dialog, and a family over both. Each layer holds one at a time.
pub type Layer = bottom | middle | top

pub fn Overlay.layer(self) -> Layer {
  match self {
    :notebook | :guide | :new_valley | :change_temperament | :finale => :bottom
    :replay(_) => :middle
    :family(_, _) => :top
  }
}

// The topmost is last.
pub var open = List<Overlay>()

// A dialog gives the focus back to the button that opened it. If that can't take it any more, the
// panel's title does.
var is_opener_gone = false

pub fn show(chosen: Overlay) {
  @open.retain(other => Int(other.layer()) < Int(chosen.layer()))
  @open.push(chosen)
}

// Any dialog that's over this layer stays open.
pub fn close(layer: Layer) {
  @open.retain(other => other.layer() != layer)
  if layer == :bottom and @is_opener_gone {
    @is_opener_gone = false
    step_title.focus()
  }
}

// The panel is about to lose its buttons, so the focus goes to its title, once no dialog has it.
pub fn focus_next_step() {
  if @open.is_empty() { step_title.focus() } else { @is_opener_gone = true }
}

// Closes the dialogs that were only right for the valley as it stood. A clutch turns "Change" off.
pub fn close_outdated(has_clutch: Bool) {
  bottom = @open.first() else return
  if bottom is :change_temperament and has_clutch { @is_opener_gone = true }
  if bottom is :change_temperament | :finale { close(:bottom) }
}
