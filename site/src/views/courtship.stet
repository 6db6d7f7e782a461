// Plays a courtship, above its two routines with their differences marked.
import browser
import icons { Icon }
import ../art/shapes
import ../art/stage
import ../rules/comparison { Beat, line_up }
import ../rules/duck { Temperament, will_pair }
import ../rules/encounter { Encounter }
import ../rules/ring { Pair }
import ../sound
import ./family
import ./score { Score }

const beat_ms = 700.0

// The answer is there from the start, so nobody has to sit through the dance to get on.
pub view Courtship(pair: Pair, temperament: Temperament, notebook: [Encounter]) {
  live beats = line_up(pair.first.routine, pair.second.routine)
  live is_willing = will_pair(pair.first, pair.second, temperament)
  var showings = 0
  var playing: Int? = none

  fn play(canvas: HTMLCanvasElement) {
    pen = canvas.get_context("2d") else return
    @playing = none
    start = await Window.next_frame()
    var time = 0.0
    loop {
      index = time.floor().to_int_clamped(0, @beats.size)
      if @playing != index and @beats.get(index) is some(beat) { sound_out(beat) }
      @playing = index
      if time >= F64(@beats.size) + stage.ending_beats { break }
      stage.draw(pen, pair, @beats, @is_willing, time)
      time = (await Window.next_frame() - start) / beat_ms
    }

    await shapes.keep_painted(canvas, still => stage.draw(still, pair, @beats, @is_willing, time))
  }

  <div class="courtship">
    <p class="verdict" class.willing={@is_willing} role="status">
      <strong>
        if @is_willing { "They pair." } else { "They refuse." }
      </strong>
      " {pair.differences().with_noun("difference", "differences")}, with {temperament.allowed} allowed."
    </p>
    <div class="stage">
      <canvas
        key="{@showings} {pair.first.id} {pair.second.id}"
        role="img"
        aria-label="{pair.first.name()} courts {pair.second.name()}"
        on.mount={await play(element)}
      ></canvas>
      <button class="plain again" aria-label="Play it again" on.click={@showings += 1}>
        <Icon name={icons.rotate_ccw}/>
      </button>
    </div>
    <Score pair={pair} beats={@beats} playing={@playing}/>
    <div class="kin">
      for dancer in [pair.first, pair.second] key dancer.id {
        <button class="ghost small" on.click={family.show(notebook, :family(dancer))}>
          <Icon name={family.icon}/>"{dancer.name()}’s family"
        </button>
      }
      <button class="ghost small" on.click={family.show(notebook, :parting(pair))}>
        <Icon name={icons.split}/>"How they parted"
      </button>
    </div>
  </div>
}

// The second duck's voice is a major third higher.
fn sound_out(beat: Beat) {
  if beat.first() is some(move) { sound.play(move, 1.0) }
  if beat.second() is some(move) { sound.play(move, 1.25) }
}
