// Goes through the seasons: by dragging, a step at a time, or by letting them play.
import icons { Icon }
import ../overlay

const season_length = 1500ms

pub fn moment(season: Int) -> Text {
  if season == 0 { "The start" } else { "End of season {season}" }
}

pub view Timeline(first: Int, last: Int, season: Int, on.go: Int) {
  var is_playing = false

  // The seasons wait for these, or the button that opened one would be gone when it closes. The
  // other dialogs open from the header, which stays.
  live is_held = overlay.open.any(dialog => dialog is :replay(_) | :family(_, _))

  task play_on {
    run while @is_playing and not @is_held
    restart on season

    await sleep(season_length)
    if season + 1 >= last { @is_playing = false }
    if season < last { on.go(season + 1) }
  }

  fn go(to: Int) {
    @is_playing = false
    if first <= to <= last { on.go(to) }
  }

  fn toggle_playing() {
    @is_playing = not @is_playing and first < last
    if @is_playing and season == last { on.go(first) }
  }

  <div class="timeline">
    <input
      id="past-season"
      type="range"
      aria-label="Season"
      aria-valuetext={moment(season)}
      min={first}
      max={last}
      value={season}
      on.input={go(value)}
    />
    // A button that's disabled would lose the focus, so these only say that they are.
    <div class="controls">
      <button
        class="small"
        aria-label="Previous season"
        aria-disabled={season == first}
        on.click={go(season - 1)}
      >
        <Icon name={icons.chevron_left}/>
      </button>
      <button class="small play" aria-disabled={first == last} on.click={toggle_playing()}>
        <Icon name={if @is_playing { icons.pause } else { icons.play }}/>
        if @is_playing { "Pause" } else { "Play" }
      </button>
      <button
        class="small"
        aria-label="Next season"
        aria-disabled={season == last}
        on.click={go(season + 1)}
      >
        <Icon name={icons.chevron_right}/>
      </button>
    </div>
  </div>
}
