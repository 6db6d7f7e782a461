import icons { Icon }
import widgets/dialog
import widgets/toasts
import widgets/tooltips
import ./game
import ./views/coach { Coach }
import ./views/goals { Goals }
import ./views/nest_panel { NestPanel }
import ./views/notebook { Notebook }
import ./views/pond_panel { PondPanel }
import ./views/replay { ReplayDialog }
import ./views/valley_map { ValleyMap }

var is_reading = false

view Page() {
  <main>
    <header>
      <h1>"Ducks Around the Mountain"</h1>
      <span id="season" class="badge">"Season {game.current.season}"</span>
      <span id="rule" class="muted">
        "Ducks pair with up to {game.current.temperament.allowed.with_noun("difference", "differences")}."
      </span>
      <div class="tools">
        <button class="ghost" on.click={@is_reading = true}>
          <Icon name={icons.notebook_pen}/>"Notebook"
        </button>
      </div>
    </header>
    <div class="valley">
      <ValleyMap/>
      <Goals/>
    </div>
    <aside>
      <Coach/>
      if game.current.nest is some(nest) { <NestPanel nest={nest}/> } else { <PondPanel/> }
    </aside>
  </main>
  if @is_reading { <Notebook on.close={@is_reading = false}/> }
  <ReplayDialog/>
  <tooltips.Tooltips/>
  <dialog.ConfirmDialog/>
  <toasts.ToastList/>
}
