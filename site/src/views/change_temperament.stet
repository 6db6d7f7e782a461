// The dialog that changes how particular the ducks of this valley are.
import widgets/dialog
import ../game
import ./temperament_picker { TemperamentPicker }

pub view ChangeTemperament(on.close) {
  var chosen = game.current.temperament

  <dialog.Dialog class="roomy" aria-label="How particular are the ducks?" on.close={on.close()}>
    <hgroup>
      <h2>"How particular are the ducks?"</h2>
      <p>
        "They’re {game.current.temperament.name} now. A change moves no duck, and takes no season."
      </p>
    </hgroup>
    <TemperamentPicker chosen={edit @chosen}/>
    <footer>
      <button on.click={on.close()}>"Cancel"</button>
      <button
        class="primary"
        on.click={
          game.change_temperament(@chosen)
          on.close()
        }
      >
        "Confirm"
      </button>
    </footer>
  </dialog.Dialog>
}
