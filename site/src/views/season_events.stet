// Tells what happened in one season of the past.
import icons { Icon }
import ../game
import ../rules/duck { Temperament, listed }
import ../rules/history { Ending }
import ../rules/place { Place }
import ../rules/ring { Ring }
import ../rules/story { flown_off, link_change }
import ./notebook { Entries }

// Its children tell what came of it all, if that was recorded.
pub view SeasonEvents(season: Int, children: view()) {
  <section class="step events">
    <h3>"What happened"</h3>
    if season == 0 {
      <p class="muted">"Nothing yet. These are the founders."</p>
    } else {
      <div><Entries entries={game.current.noted_in(season)}/>children()</div>
    }
  </section>
}

pub view Outcome(ending: Ending, before: Ring, after: Ring, was: Temperament, now: Temperament) {
  live brood = ending.brood(game.current.notebook)

  <ul class="outcome">
    if now != was {
      <li>
        <Icon name={icons.sliders_horizontal}/>
        "The differences allowed went from {was.allowed} to {now.allowed}."
      </li>
    }
    <li>
      <Icon name={icons.egg}/>
      if @brood.is_empty() {
        "None of the clutch were kept."
      } else {
        "{listed(@brood)} settled in {ending.pond.title}."
      }
    </li>
    for pond in Place.all {
      leavers = flown_off(before, after, pond)
      if leavers.is_empty() { continue }
      <li><Icon name={icons.bird}/>"{listed(leavers)} flew off from {pond.title} to make room."</li>
    }
    for pond in Place.all {
      change = link_change(before, after, pond, was, now) else continue
      <li class={change.name}>
        <Icon name={if change == :made { icons.link } else { icons.unlink }}/>
        "The link between {pond.title} and {pond.next().title} was {change.name}."
      </li>
    }
  </ul>
}
