import widgets/dialog
import widgets/toasts
import ./game
import ./views/nest_panel { NestPanel }
import ./views/pond_panel { PondPanel }
import ./views/valley_map { ValleyMap }

view Page() {
  <main>
    <header>
      <h1>"Ducks Around the Mountain"</h1>
      <span id="season" class="badge">"Season {game.current.season}"</span>
    </header>
    <div class="valley">
      <ValleyMap/>
    </div>
    <aside>
      if game.current.nest is some(nest) { <NestPanel nest={nest}/> } else { <PondPanel/> }
    </aside>
  </main>
  <dialog.ConfirmDialog/>
  <toasts.ToastList/>
}
