// A dialog that plays one courtship large.
import widgets/dialog
import ../rules/ring { Pair }
import ./courtship { Courtship }

data Replay { title: Text, caption: Text, pair: Pair }

var showing: Replay? = none

pub fn show(title: Str, caption: Str, pair: Pair) { @showing = Replay { title, caption, pair } }

pub view ReplayDialog() {
  if @showing is some(replay) {
    <dialog.Dialog class="roomy" aria-label={replay.title} on.close={@showing = none}>
      <hgroup><h2>{replay.title}</h2><p>{replay.caption}</p></hgroup>
      <Courtship pair={replay.pair}/>
      <footer><button autofocus on.click={@showing = none}>"Close"</button></footer>
    </dialog.Dialog>
  }
}
