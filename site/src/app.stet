// The page: the valley on one side, and the season's next step on the other.
import icons { Icon }
import widgets/dialog
import widgets/tooltips
import ./game
import ./looking_back
import ./overlay { Overlay }
import ./sound
import ./views/change_temperament { ChangeTemperament }
import ./views/coach { Coach }
import ./views/duck_layer { DuckLayer }
import ./views/family { FamilyDialog }
import ./views/finale { Finale }
import ./views/goals { Goals }
import ./views/guide { Guide }
import ./views/look_back { LookBack }
import ./views/nest_panel { NestPanel }
import ./views/new_valley { NewValley }
import ./views/notebook { Notebook }
import ./views/pond_panel { PondPanel }
import ./views/reminder { Reminder }
import ./views/replay { ReplayDialog }
import ./views/valley_map { ValleyMap }

// The game is only saved by a move, which keeps the notebook, or by the "Start over" button.
claim never uses Storage except [Storage.get, game.play, game.start_over]
claim never uses game.start_over except [new_valley.StartOver]

// Only the map and the panels of the present make a move, apart from the one dialog that changes
// the temperament. So looking back and the families never do.
claim never uses game.play except [Present, game.change_temperament]
claim never uses game.change_temperament except [ChangeTemperament]

view Page() {
  <main on.keydown.escape={if looking_back.is_on { looking_back.leave() }}>
    <header>
      <h1>"Ducks Around the Mountain"</h1>
      <span id="season" class="badge">
        if looking_back.is_on { "Looking back" } else { "Season {game.current.season}" }
      </span>
      <div class="pairing">
        <span id="rule" class="muted">
          "Ducks pair with up to {looking_back.temperament.allowed.with_noun("difference", "differences")}."
        </span>
        <button
          class="small"
          aria-describedby="rule"
          disabled={looking_back.is_on or game.current.nest is not none}
          on.click={overlay.show(:change_temperament)}
        >
          "Change"
        </button>
      </div>
      <div class="tools">
        <Tool
          label="How to play"
          icon={icons.circle_question_mark}
          on.press={overlay.show(:guide)}
        />
        <Tool
          id="look-back"
          label="Look back"
          icon={icons.history}
          aria-pressed={looking_back.is_on}
          on.press={if looking_back.is_on { looking_back.leave() } else { looking_back.start() }}
        />
        <Tool label="Notebook" icon={icons.notebook_pen} on.press={overlay.show(:notebook)}/>
        <Tool
          label={if sound.is_on { "Sound is on" } else { "Sound is off" }}
          icon={if sound.is_on { icons.volume_2 } else { icons.volume_x }}
          on.press={sound.toggle()}
        />
        <Tool
          label="New valley"
          icon={icons.mountain_snow}
          disabled={looking_back.is_on}
          on.press={overlay.show(:new_valley)}
        />
      </div>
    </header>
    // A new valley, even from another tab, has a history of its own.
    if looking_back.is_on { <LookBack key={game.current.seed}/> } else { <Present/> }
  </main>
  for open in overlay.open key open.layer() {
    <OpenDialog open={open} on.close={overlay.close(open.layer())}/>
  }
  <tooltips.Tooltips/>
  <dialog.ConfirmDialog/>
  <Reminder/>
}

view Present() {
  <div class="valley">
    <ValleyMap
      ponds={game.current.ring}
      temperament={game.current.temperament}
      highlighted={game.highlighted}
      on.choose={game.choose_pond(value)}
    >
      <DuckLayer/>
    </ValleyMap>
    <Goals ponds={game.current.ring} temperament={game.current.temperament}/>
  </div>
  <aside>
    if game.is_save_unreadable {
      <p class="alert warning" role="alert">
        "Your saved valley couldn’t be read, so this is a new one."
      </p>
    }
    <Coach/>
    if game.current.nest is some(nest) { <NestPanel nest={nest}/> } else { <PondPanel/> }
  </aside>
}

view OpenDialog(open: Overlay, on.close) {
  match open {
    :guide => <Guide on.close={on.close()}/>
    :notebook => <Notebook on.close={on.close()}/>
    :new_valley => <NewValley on.close={on.close()}/>
    :change_temperament => <ChangeTemperament on.close={on.close()}/>
    :finale => <Finale on.close={on.close()}/>
    :replay(shown) => <ReplayDialog replay={shown} on.close={on.close()}/>
    :family(entries, topic) => <FamilyDialog
      notebook={entries}
      first={topic}
      on.close={on.close()}
    />
  }
}

view Tool(label: Str, icon: icons.Drawing, on.press, ...button) {
  <button class="ghost" aria-label={label} data-tip={label} on.click={on.press()} ...>
    <Icon name={icon}/><span class="label">{label}</span>
  </button>
}
