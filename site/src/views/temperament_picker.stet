// The four temperaments, with the chosen one marked.
import ../rules/duck { Temperament }

table description(temperament: Temperament) -> Str {
  :fussy     => "The ends part by themselves, but links snap easily."
  :choosy    => "A good first ring."
  :easygoing => "Most visitors are welcome, and undo your work."
  :smitten   => "They’ll have nearly anyone. This is the hardest ring."
}

pub view TemperamentPicker(edit chosen: Temperament) {
  <div class="temperaments">
    for temperament in Temperament.all {
      <button class="plain" aria-pressed={temperament == @chosen} on.click={@chosen = temperament}>
        <strong>{temperament.name}</strong>
        <span>"Up to {temperament.allowed.with_noun("difference", "differences")}"</span>
        <small>{description(temperament)}</small>
      </button>
    }
  </div>
}
