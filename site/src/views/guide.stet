// The dialog that explains the game.
import widgets/dialog
import ../game
import ./moves { Legend }

pub view Guide(on.close) {
  <dialog.Dialog class="roomy" aria-label="How to make a ring" on.close={on.close()}>
    <h2>"How to make a ring"</h2>
    <p>
      "Every duck inherits a courtship routine. Any two ducks will pair if it takes no more than "
      <strong>{game.current.temperament.allowed.with_noun("move", "moves")}</strong>
      ", added, dropped or changed, to turn one’s routine into the other’s."
    </p>
    <Legend/>
    <SeasonSteps/>
    <p>
      "A golden ribbon links two neighbors for as long as some duck in one would pair with some duck "
      "in the other. The number on it counts those pairs. You win when "
      <strong>
        "all seven ponds form one chain, but Sunset Bay and Sunrise Bay are strangers."
      </strong>
    </p>
    <p>
      <strong>"Change"</strong>
      ", at the top of the page, makes your ducks more or less particular, unless a clutch is "
      "waiting. It takes no season, but a ring is only won at a season’s end."
    </p>
    <p>
      <strong>"Look back"</strong>
      " shows any earlier season. The button beside a duck opens its family, and any courtship can "
      "tell you how its two ducks parted."
    </p>
    <p class="muted">
      "A hint: favor one move on the west side, and another on the east. Ducks take on the color of "
      "their favorite move."
    </p>
    <footer><button class="primary" on.click={on.close()}>"To the ponds"</button></footer>
  </dialog.Dialog>
}

pub view SeasonSteps() {
  <ol>
    <li><strong>"Pair two ducks"</strong>" in one pond. A refusal costs you nothing."</li>
    <li>
      <strong>"Choose a brood"</strong>
      " of two or three ducklings, to stay or move one pond along. A pond holds five ducks, and "
      "the eldest fly off to make room."
    </li>
    <li>
      <strong>"Visitors"</strong>
      " then fly between neighboring ponds. Each one that’s welcome leaves a duckling that blends "
      "the two families."
    </li>
  </ol>
}
