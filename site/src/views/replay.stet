// A dialog that plays one courtship large.
import widgets/dialog
import ../game
import ../rules/duck { Temperament }
import ../rules/encounter { Encounter }
import ../rules/ring { Pair }
import ./courtship { Courtship }

// It keeps its own temperament and notebook, since another tab may start a new valley while it's
// open.
data Replay {
  title: Text,
  caption: Text,
  pair: Pair,
  temperament: Temperament,
  notebook: List<Encounter>,
}

var showing: Replay? = none

pub live is_open = @showing is not none

pub fn show(title: Str, caption: Str, pair: Pair, temperament: Temperament) {
  @showing = Replay { title, caption, pair, temperament, notebook: game.current.notebook }
}

pub view ReplayDialog() {
  if @showing is some(replay) {
    <dialog.Dialog class="roomy" aria-label={replay.title} on.close={@showing = none}>
      <hgroup><h2>{replay.title}</h2><p>{replay.caption}</p></hgroup>
      <Courtship pair={replay.pair} temperament={replay.temperament} notebook={replay.notebook}/>
      <footer><button autofocus on.click={@showing = none}>"Close"</button></footer>
    </dialog.Dialog>
  }
}
