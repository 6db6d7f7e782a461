// The dialog that starts a new game.
import ../game
import ../rules/duck { Temperament }
import ./temperament_dialog { TemperamentDialog }

pub view NewValley(on.close) {
  <TemperamentDialog
    title="A new valley"
    detail="This replaces your ponds and your notebook. How particular are the new ducks?"
    decline="Stay here"
    on.close={on.close()}
  >
    view accept(chosen) { <StartOver temperament={chosen} on.start={on.close()}/> }
  </TemperamentDialog>
}

// This is a view of its own so that a claim can name it as the only way to lose a notebook.
view StartOver(temperament: Temperament, on.start) {
  <button
    class="primary"
    on.click={
      game.start_over(temperament)
      on.start()
    }
  >
    "Start over"
  </button>
}
