// The open pond, where the player chooses two ducks to introduce.
import ../game
import ../rules/yardstick { far_tip }
import ./courtship { Courtship }
import ./duck_list { DuckList }
import ./guide { SeasonSteps }
import ./moves { Legend }
import ./notebook { RecentVisits }
import ./step_title { StepTitle }

pub view PondPanel() {
  live residents = game.current.ring.ducks(game.pond)

  <section class="step">
    <header><StepTitle>{game.pond.title}</StepTitle><Legend/></header>
    if @residents.is_empty() {
      <p class="muted">
        "Nobody lives here yet. Hatch a clutch in a neighboring pond, and send a brood."
      </p>
    } else {
      <DuckList
        ducks={@residents}
        chosen={game.suitors}
        ponds={game.current.ring}
        yardstick={far_tip(game.current.ring, game.pond)}
        on.toggle={game.toggle_suitor(value)}
      />
    }
    if game.couple is some(pair) {
      <Courtship
        pair={pair}
        temperament={game.current.temperament}
        notebook={game.current.notebook}
      />
      <footer>
        <button class="primary" disabled={not game.can_hatch} on.click={game.hatch()}>
          "Hatch their clutch"
        </button>
      </footer>
    } else if game.current.season == 1 {
      <h3>"How a season goes"</h3>
      <SeasonSteps/>
    } else {
      <RecentVisits/>
    }
  </section>
}
