// Says what to do next.
import ../game
import ../overlay
import ../rules/advice { Advice }
import ./reminder
import ./step_title

pub view Coach() {
  live nursery = game.next_move.route()?.0

  <div id={reminder.anchor} class="coach">
    if game.current.nest is not none {
      <p role="status">
        "Ducklings mix their parents’ routines, and some slip up. Favor those that differ most from "
        "the mountain’s other side, as long as their neighbors will still have them."
      </p>
    } else {
      <p role="status">
        if game.must_last_the_season {
          "All three goals are met, but the ring must last the season. "
        }
        {wording(game.next_move, game.current.season)}
      </p>
      if game.next_move == :complete {
        <button class="small" on.click={overlay.show(:finale)}>"See your ring"</button>
      }
      if @nursery is some(pond) and pond != game.pond {
        <button
          class="small"
          on.click={
            game.choose_pond(pond)
            step_title.focus()
          }
        >
          "Go to {pond.title}"
        </button>
      }
    }
  </div>
}

fn wording(next_move: Advice, season: Int) -> Text {
  match next_move {
    :settle(from, to) if season == 1 =>
      "Spread ducks around both sides of the mountain, until the two ends meet as strangers. "
        + "Start by choosing two ducks in {from.title}. Their brood can settle {to.title}."
    :settle(from, to) =>
      "{to.title} is empty. Pair two ducks in {from.title}, and send their brood."
    :mend(from, to) =>
      "The chain is broken between {from.title} and {to.title}. Send a brood across to mend it."
    :part_ends(end) => "The two ends still know each other. Pair the oddest ducks in {end.title}, and keep their brood there."
    :restock(from, to, barren) =>
      "No two ducks in {barren.title} will pair. Send a brood from {from.title} to {to.title}."
    :nest_anywhere(pond) => "Pair two ducks in {pond.title}, and see what the visitors do."
    :complete => "The ring is complete. Every neighbor is willing, and the two ends are strangers."
    :allow_more(least) => "No pond holds a willing pair. Use “Change” to allow more differences: {least.allowed} would do."
    :stuck => "No pond holds a willing pair, so no more ducklings can hatch. Try a new valley."
  }
}
