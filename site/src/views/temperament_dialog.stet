// A dialog that offers the four temperaments, starting with the valley's own.
import widgets/dialog
import ../game
import ../rules/duck { Temperament }

table description(temperament: Temperament) -> Str {
  :fussy     => "The ends part by themselves, but links snap easily."
  :choosy    => "A good first ring."
  :easygoing => "Most visitors are welcome, and undo your work."
  :smitten   => "They’ll have nearly anyone. This is the hardest ring."
}

// `decline` is the label of the way out. `accept` draws the button that acts on the choice.
pub view TemperamentDialog(
  title: Str,
  detail: Str,
  decline: Str,
  accept: view(Temperament),
  on.close,
) {
  var chosen = game.current.temperament

  <dialog.Dialog class="roomy" aria-label={title} on.close={on.close()}>
    <hgroup><h2>{title}</h2><p>{detail}</p></hgroup>
    <div class="temperaments">
      for temperament in Temperament.all {
        <button
          class="plain"
          aria-pressed={temperament == @chosen}
          on.click={@chosen = temperament}
        >
          <strong>{temperament.name}</strong>
          <span>"Up to {temperament.allowed.with_noun("difference", "differences")}"</span>
          <small>{description(temperament)}</small>
        </button>
      }
    </div>
    <footer>
      <button on.click={on.close()}>{decline}</button>
      accept(@chosen)
    </footer>
  </dialog.Dialog>
}
