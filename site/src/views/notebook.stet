// The field notebook, in which every courtship of the game can be found and replayed.
import icons { Icon }
import widgets/dialog
import ../game
import ../rules/encounter { Encounter }
import ./replay

pub view Notebook(on.close) {
  var only_refusals = false
  live entries = game.current.notebook.filter(entry => entry.is_refusal() or not @only_refusals)

  <dialog.Sheet side={:right} aria-label="Field notebook" on.close={on.close()}>
    <header>
      <h2>"Field notebook"</h2>
      <button class="small" on.click={on.close()}>"Put it away"</button>
    </header>
    <label>
      <input type="checkbox" role="switch" checked={edit @only_refusals}/>"Only refusals"
    </label>
    if @entries.is_empty() {
      <p class="muted">
        if @only_refusals { "Nobody has been refused yet." } else { "Nobody has courted yet." }
      </p>
    }
    <Entries entries={@entries.reversed()}/>
  </dialog.Sheet>
}

pub view RecentVisits() {
  live visits = game.current.last_visits()

  if not @visits.is_empty() {
    <h3>"Last season’s visitors"</h3>
    <Entries entries={@visits}/>
  }
}

pub view Entries(entries: [Encounter]) {
  <ul class="entries">
    for index, entry in entries key index {
      <li class.refused={entry.is_refusal()}>
        <Icon name={if entry.is_refusal() { icons.x } else { icons.heart }}/>
        <div><span>{headline(entry)}</span><small>{setting(entry)}</small></div>
        <button
          class="small"
          aria-label="Replay: {headline(entry)}"
          on.click={replay.show(
            headline(entry),
            setting(entry),
            entry.pair,
            game.current.temperament_of(entry),
          )}
        >
          "Replay"
        </button>
      </li>
    }
  </ul>
}

fn headline(entry: Encounter) -> Text {
  (suitor, host) = (entry.pair.first.name(), entry.pair.second.name())
  match entry.ducklings {
    [] => "{host} refused {suitor}"
    [only] => "{suitor} and {host} hatched {only.name()}"
    else => "{suitor} and {host} hatched a clutch"
  }
}

fn setting(entry: Encounter) -> Text {
  place = if entry.is_visit() {
    "from {entry.from.title} to {entry.to.title}"
  } else {
    "in {entry.to.title}"
  }

  "Season {entry.season}, {place}"
}
