// The valley as it stood at the start, or at the end of an earlier season.
import icons { Icon }
import ../game
import ../looking_back
import ../rules/place { Place }
import ../rules/ring { Ring }
import ../rules/yardstick { far_tip }
import ./duck_layer { PastDuckLayer }
import ./duck_list { DuckList }
import ./gap_chart { GapChart }
import ./goals { Goals }
import ./moves { Legend }
import ./season_events { Outcome, SeasonEvents }
import ./timeline { Timeline, moment }
import ./valley_map { ValleyMap }

pub view LookBack() {
  live past = looking_back.past
  live seasons = game.current.past_ponds()
  var pond = game.pond

  live season = looking_back.season
  live temperament = looking_back.temperament
  live position = @season - @past.first_season
  live ponds = @seasons[@position]

  fn open_pond(place: Place) {
    @pond = place
    Window.scroll_into_view("past-ducks")
  }

  <div class="valley">
    <div class="picture">
      <ValleyMap
        ponds={@ponds}
        temperament={@temperament}
        highlighted={@pond}
        on.choose={open_pond(value)}
      >
        <PastDuckLayer
          ponds={@ponds}
          temperament={@temperament}
          season={@season}
          on.choose={open_pond(value)}
        />
      </ValleyMap>
      <p class="stamp" aria-hidden="true"><Icon name={icons.history}/>{moment(@season)}</p>
    </div>
    <Goals ponds={@ponds} temperament={@temperament}/>
  </div>
  <aside aria-label="Looking back">
    <section class="step when">
      <header>
        <h2 id="past-title">{moment(@season)}</h2>
        <button class="primary small" on.click={looking_back.leave()}>"Back to the game"</button>
      </header>
      <GapChart
        seasons={@seasons}
        temperaments={looking_back.temperaments}
        first={@past.first_season}
        season={@season}
      />
      <Timeline
        first={@past.first_season}
        last={@past.last_season()}
        season={@season}
        on.go={looking_back.go_to(value)}
      />
      if @past.first_season > 0 {
        <p class="unrecorded muted">
          "This history begins at the end of season {@past.first_season}. Earlier seasons weren’t recorded."
        </p>
      }
    </section>
    <SeasonEvents season={@season}>
      if @position > 0 {
        <Outcome
          ending={@past.endings[@position - 1]}
          before={@seasons[@position - 1]}
          after={@ponds}
          was={looking_back.temperaments[@position - 1]}
          now={@temperament}
        />
      } else {
        <p class="muted">
          "Only the notebook remembers this season, so what it changed isn’t known."
        </p>
      }
    </SeasonEvents>
    <PastPond ponds={@ponds} pond={@pond}/>
  </aside>
}

view PastPond(ponds: Ring, pond: Place) {
  <section id="past-ducks" class="step">
    <header><h3 id="past-pond">{pond.title}</h3><Legend/></header>
    if ponds.ducks(pond).is_empty() {
      <p class="muted">"Nobody lived here yet."</p>
    } else {
      <DuckList
        ducks={ponds.ducks(pond)}
        chosen={none}
        ponds={ponds}
        yardstick={far_tip(ponds, pond)}
      />
    }
  </section>
}
