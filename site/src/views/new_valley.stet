// The dialog that starts a new game.
import widgets/dialog
import ../game
import ../rules/duck { Temperament }

table description(temperament: Temperament) -> Str {
  :fussy     => "The ends part by themselves, but links snap easily."
  :choosy    => "A good first ring."
  :easygoing => "Most visitors are welcome, and undo your work."
  :smitten   => "They’ll have nearly anyone. This is the hardest ring."
}

pub view NewValley(on.close) {
  var chosen = game.current.temperament

  <dialog.Dialog class="roomy" aria-label="A new valley" on.close={on.close()}>
    <hgroup>
      <h2>"A new valley"</h2>
      <p>"This replaces your ponds and your notebook. How particular are the new ducks?"</p>
    </hgroup>
    <div class="temperaments">
      for temperament in Temperament.all {
        <button
          class="plain"
          aria-pressed={temperament == @chosen}
          on.click={@chosen = temperament}
        >
          <strong>{temperament.name}</strong>
          <span>"Up to {temperament.allowed.with_noun("difference", "differences")}"</span>
          <small>{description(temperament)}</small>
        </button>
      }
    </div>
    <footer>
      <button on.click={on.close()}>"Stay here"</button>
      <StartOver temperament={@chosen} on.start={on.close()}/>
    </footer>
  </dialog.Dialog>
}

// This is a view of its own so that a claim can name it as the only way to lose a notebook.
view StartOver(temperament: Temperament, on.start) {
  <button
    class="primary"
    on.click={
      game.start_over(temperament)
      on.start()
    }
  >
    "Start over"
  </button>
}
