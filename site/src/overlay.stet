// Which dialogs are open over the valley. The one question that the game asks, before it lets a
// clutch go, isn't among them, since widgets/dialog keeps that.
import ./rules/duck { Duck, Temperament }
import ./rules/encounter { Encounter }
import ./rules/ring { Pair }

// Another tab may start a new valley under a replay or a family, so each keeps what it shows.
pub type Overlay =
  | notebook
  | guide
  | new_valley
  | change_temperament
  | finale
  | replay(Replay)
  | family(notebook: List<Encounter>, topic: Topic)

pub data Replay {
  title: Text,
  caption: Text,
  pair: Pair,
  temperament: Temperament,
  notebook: List<Encounter>,
}

pub type Topic = family(Duck) | parting(Pair)

// A replay can open over another dialog, and a family over both. Each layer holds one at a time.
pub type Layer = bottom | middle | top

pub fn Overlay.layer(self) -> Layer {
  match self {
    :notebook | :guide | :new_valley | :change_temperament | :finale => :bottom
    :replay(_) => :middle
    :family(_, _) => :top
  }
}

// The topmost is last.
pub var open = List<Overlay>()

// A dialog gives the focus back to the button that opened it. If that has gone, this id takes it.
var focus_afterward: Text? = none

pub fn show(chosen: Overlay) {
  @open.retain(other => Int(other.layer()) < Int(chosen.layer()))
  @open.push(chosen)
}

pub fn focus_on_close(id: Str) { @focus_afterward = id }

// Any dialog that's over this layer stays open.
pub fn close(layer: Layer) {
  @open.retain(other => other.layer() != layer)
  if layer == :bottom and @focus_afterward.take() is some(id) { Window.focus(id) }
}
