// The dialog that changes how particular the ducks of this valley are.
import ../game
import ./temperament_dialog { TemperamentDialog }

pub view ChangeTemperament(on.close) {
  <TemperamentDialog
    title="How particular are the ducks?"
    detail="They’re {game.current.temperament.name} now. A change moves no duck, and takes no season."
    decline="Cancel"
    on.close={on.close()}
  >
    view accept(chosen) {
      <button
        class="primary"
        on.click={
          game.change_temperament(chosen)
          on.close()
        }
      >
        "Confirm"
      </button>
    }
  </TemperamentDialog>
}
