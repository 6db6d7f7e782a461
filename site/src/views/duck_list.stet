// A list of ducks, each with its routine.
import icons { Icon }
import ../game
import ../rules/duck { Duck }
import ../rules/place { Place }
import ../rules/ring { Pair, Ring }
import ../rules/yardstick { distance_to }
import ./family
import ./moves { Tiles }
import ./portrait { Portrait }

// Each duck is measured against the closest one in the `yardstick` pond, if there is one. `chosen`
// is none in the past, where there's no choice to make.
pub view DuckList(
  ducks: [Duck],
  chosen: List<Duck>?,
  ponds: Ring,
  yardstick: Place?,
  on.toggle: Duck,
) {
  <div class="ducks">
    if yardstick is some(pond) {
      <p class="yardstick">"Differences from the closest duck in {pond.title} ↓"</p>
    }
    for listed in ducks {
      apart = if yardstick is some(pond) { distance_to(ponds, pond, listed) } else { none }
      <div class="line">
        if chosen is some(picked) {
          <button
            class="plain duck"
            aria-label={listed.name()}
            aria-describedby="about-{listed.id}"
            aria-pressed={picked.has(listed)}
            on.click={on.toggle(listed)}
          >
            <Particulars listed={listed} apart={apart}/>
          </button>
        } else {
          <div class="duck"><Particulars listed={listed} apart={apart}/></div>
        }
        <FamilyButton subject={listed}/>
      </div>
    }
  </div>
}

view Particulars(listed: Duck, apart: Int?) {
  <Portrait sitter={listed}/>
  <span class="name">{listed.name()}</span>
  <span class="about" id="about-{listed.id}">
    <Tiles moves={listed.routine}/>
    if apart is some(count) { <span class="apart">"{count}"</span> }
  </span>
}

// The parents line up with the list below them, so that each duckling's slips can be seen.
pub view Parents(pair: Pair) {
  <div role="group" aria-label="Parents">
    for parent in [pair.first, pair.second] {
      <div class="line">
        <div class="parent">
          <small class="muted">"parent"</small>
          <span class="name">{parent.name()}</span>
          <Tiles moves={parent.routine}/>
        </div>
        <FamilyButton subject={parent}/>
      </div>
    }
  </div>
}

view FamilyButton(subject: Duck) {
  live label = "{subject.name()}’s family"

  <button
    class="plain family"
    aria-label={@label}
    data-tip="Family"
    on.click={family.show(game.current.notebook, :family(subject))}
  >
    <Icon name={family.icon}/>
  </button>
}
