// The dialog that shows off a complete ring.
import icons { Icon }
import widgets/dialog
import ../game
import ../overlay
import ../rules/parade { parade }
import ../rules/place { Place }
import ./courtship { Courtship }
import ./moves { Tiles }
import ./portrait { Portrait }

pub view Finale(on.close) {
  :parted(strangers) = game.current.ring.link(:east_end, game.current.temperament) else return
  seasons = game.current.completed_in else return
  row = parade(game.current.ring, game.current.temperament) else return

  <dialog.Dialog class="roomy" aria-label="A ring species" on.close={on.close()}>
    <hgroup>
      <h2>"A ring species, in {seasons.with_noun("season", "seasons")}!"</h2>
      <p>
        "Every pond will court the next, all the way around the mountain. Yet where the ends meet, "
        "even the closest two ducks swim past each other."
      </p>
    </hgroup>
    <ol class="parade" aria-label="A chain of willing neighbors, from west to east">
      for at, stop in row key at {
        <li class.double={stop.ducks().size == 2}>
          if at > 0 { <span class="bond"><Icon name={icons.heart}/></span> }
          <div class="sitters">
            for sitter in stop.ducks() {
              <div class="sitter">
                <Portrait sitter={sitter}/>
                <Tiles moves={sitter.routine}/>
                <strong>{sitter.name()}</strong>
              </div>
            }
          </div>
          <small>{Place.all[at].title}</small>
        </li>
      }
    </ol>
    <Courtship
      pair={strangers}
      temperament={game.current.temperament}
      notebook={game.current.notebook}
    />
    <p class="muted">
      "So is this one species, or two? Greenish warblers raise the same question. They spread around "
      "the Tibetan Plateau, and the two kinds that meet in Siberia ignore each other’s songs."
    </p>
    <footer>
      <button on.click={overlay.show(:new_valley)}>"Try another valley"</button>
      <button class="primary" on.click={on.close()}>"Watch them swim"</button>
    </footer>
  </dialog.Dialog>
}
