// A clutch has hatched, and the player chooses a brood from it and a pond for that brood.
import ../game
import ../rules/encounter { Encounter }
import ../rules/forecast { consequences }
import ../rules/place { Place }
import ../rules/yardstick { far_tip }
import ./duck_list { DuckList, Parents }
import ./moves { Legend }
import ./step_title { StepTitle }

pub view NestPanel(nest: Encounter) {
  <section class="step">
    <header>
      <StepTitle>"{nest.pair.first.name()} and {nest.pair.second.name()}’s clutch"</StepTitle>
      <Legend/>
    </header>
    <div class="destinations" role="group" aria-label="Where the brood goes">
      for pond in nest.to.destinations() {
        <button
          class="plain"
          aria-pressed={pond == game.destination}
          on.click={game.choose_pond(pond)}
        >
          <small>"{journey(nest.to, pond)} "</small>{pond.title}
        </button>
      }
    </div>
    <Parents pair={nest.pair}/>
    <DuckList
      ducks={nest.ducklings}
      chosen={game.brood}
      ponds={game.current.ring}
      yardstick={far_tip(game.current.ring, game.destination)}
      on.toggle={game.toggle_duckling(value)}
    />
    <p class="forecast muted" role="status">
      if game.can_settle {
        {consequences(game.current, game.brood, game.destination).join(" ")}
      } else {
        "Choose two or three ducklings. The rest will fly away."
      }
    </p>
    <footer>
      <button class="primary" disabled={not game.can_settle} on.click={game.settle()}>
        "Settle them in {game.destination.title}"
      </button>
      <button class="ghost" on.click={game.release()}>"Keep none"</button>
    </footer>
  </section>
}

fn journey(from: Place, to: Place) -> Str {
  if from == to {
    "Stay in"
  } else if to.steps_from_home() > from.steps_from_home() {
    "On to"
  } else {
    "Back to"
  }
}
