// Says what settling a brood would do, before the season's visitors have had their turn.
import ./duck { Duck, listed }
import ./place { Place }
import ./valley { Valley }

pub fn consequences(game: Valley, brood: [Duck], destination: Place) -> List<Text> {
  var sentences = List<Text>(), after = copy game.ring
  after.admit(destination, brood)
  leaving = game.ring.displaced(destination, brood.size)
  if not leaving.is_empty() {
    sentences.push("{listed(leaving)} will fly off to make room.")
  }

  for pond in Place.all {
    both = "{pond.title} and {pond.next().title}"
    match (game.ring.link(pond, game.temperament), after.link(pond, game.temperament)) {
      (:unsettled | :parted(_), :linked(_)) => sentences.push("This links {both}.")
      (:unsettled | :linked(_), :parted(_)) if pond == :east_end =>
        sentences.push("This makes the two ends strangers, unless a visitor undoes it.")
      (:unsettled | :linked(_), :parted(_)) => sentences.push("This leaves {both} with no link.")
      else => {}
    }
  }

  sentences
}
