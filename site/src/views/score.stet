// Two routines, lined up with their differences marked.
import ../rules/comparison { Beat, line_up }
import ../rules/ring { Pair }
import ../rules/routine { Move }
import ./moves { Tile }

table mark_of(beat: Beat) -> Str {
  :same(_)       => ""
  :changed(_, _) => "changed"
  :dropped(_)    => "dropped"
  :added(_)      => "added"
}

pub view Score(pair: Pair, beats: [Beat], playing: Int? = none) {
  <div class="score">
    <div class="dancers"><span>{pair.first.name()}</span><span>{pair.second.name()}</span></div>
    <ol>
      for index, beat in beats key index {
        <li class.different={beat.is_difference()} class.playing={playing == index}>
          <Slot move={beat.first()}/>
          <Slot move={beat.second()}/>
          <small>{mark_of(beat)}</small>
        </li>
      }
    </ol>
  </div>
}

// Just the second routine, marked where it differs from the first.
pub view Changes(from: [Move], to: [Move]) {
  <div class="score">
    <ol>
      for index, beat in line_up(from, to) key index {
        <li class.different={beat.is_difference()}>
          <Slot move={beat.second()}/>
          if beat.is_difference() { <small class="level">{mark_of(beat)}</small> }
        </li>
      }
    </ol>
  </div>
}

view Slot(move: Move?) {
  match move {
    some(made) => <Tile move={made}/>
    none => <span class="rest" role="img" aria-label="no move"></span>
  }
}
