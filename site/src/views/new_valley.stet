// The dialog that starts a new game.
import widgets/dialog
import ../game
import ../rules/duck { Temperament }
import ./temperament_picker { TemperamentPicker }

pub view NewValley(on.close) {
  var chosen = game.current.temperament

  <dialog.Dialog class="roomy" aria-label="A new valley" on.close={on.close()}>
    <hgroup>
      <h2>"A new valley"</h2>
      <p>"This replaces your ponds and your notebook. How particular are the new ducks?"</p>
    </hgroup>
    <TemperamentPicker chosen={edit @chosen}/>
    <footer>
      <button on.click={on.close()}>"Stay here"</button>
      <StartOver temperament={@chosen} on.start={on.close()}/>
    </footer>
  </dialog.Dialog>
}

// This is a view of its own so that a claim can name it as the only way to lose a notebook.
view StartOver(temperament: Temperament, on.start) {
  <button
    class="primary"
    on.click={
      game.start_over(temperament)
      on.start()
    }
  >
    "Start over"
  </button>
}
