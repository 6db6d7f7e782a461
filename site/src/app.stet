import widgets/dialog
import widgets/toasts
import widgets/tooltips
import ./game
import ./views/coach { Coach }
import ./views/goals { Goals }
import ./views/nest_panel { NestPanel }
import ./views/pond_panel { PondPanel }
import ./views/replay { ReplayDialog }
import ./views/valley_map { ValleyMap }

view Page() {
  <main>
    <header>
      <h1>"Ducks Around the Mountain"</h1>
      <span id="season" class="badge">"Season {game.current.season}"</span>
      <span id="rule" class="muted">
        "Ducks pair with up to {game.current.temperament.allowed.with_noun("difference", "differences")}."
      </span>
    </header>
    <div class="valley">
      <ValleyMap/>
      <Goals/>
    </div>
    <aside>
      <Coach/>
      if game.current.nest is some(nest) { <NestPanel nest={nest}/> } else { <PondPanel/> }
    </aside>
  </main>
  <ReplayDialog/>
  <tooltips.Tooltips/>
  <dialog.ConfirmDialog/>
  <toasts.ToastList/>
}
