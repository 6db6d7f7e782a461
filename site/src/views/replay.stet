// A dialog that plays one courtship large.
import widgets/dialog
import ../game
import ../overlay { Replay }
import ../rules/duck { Temperament }
import ../rules/ring { Pair }
import ./courtship { Courtship }

pub fn show(title: Str, caption: Str, pair: Pair, temperament: Temperament) {
  overlay.show(:replay(Replay {
    title,
    caption,
    pair,
    temperament,
    notebook: game.current.notebook,
  }))
}

pub view ReplayDialog(replay: Replay, on.close) {
  <dialog.Dialog class="roomy" aria-label={replay.title} on.close={on.close()}>
    <hgroup><h2>{replay.title}</h2><p>{replay.caption}</p></hgroup>
    <Courtship pair={replay.pair} temperament={replay.temperament} notebook={replay.notebook}/>
    <footer><button autofocus on.click={on.close()}>"Close"</button></footer>
  </dialog.Dialog>
}
