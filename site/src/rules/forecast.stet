// Says what settling a brood would do, before the season's visitors have had their turn.
import ./duck { Duck, listed }
import ./place { Place }
import ./valley { Valley }

pub fn consequences(game: Valley, brood: [Duck], destination: Place) -> List<Text> {
  var sentences = List<Text>(), after = copy game.ring
  after.admit(destination, brood)
  leaving = game.ring.displaced(destination, brood.size)
  if not leaving.is_empty() {
    sentences.push("{listed(leaving)} will fly off to make room.")
  }

  for pond in Place.all {
    both = "{pond.title} and {pond.next().title}"
    (link, link_after) =
      (game.ring.link(pond, game.temperament), after.link(pond, game.temperament))
    change = link.change_to(link_after)

    // The look back says nothing of this, on purpose, since no link was broken. But a player who's
    // about to settle an empty pond needs to hear that its neighbors will refuse the brood.
    meet_as_strangers = link is :unsettled and link_after is :parted(_)
    if change == :made {
      sentences.push("This links {both}.")
    } else if change == :broken or meet_as_strangers {
      sentences.push(
        if pond == :east_end {
          "This makes the two ends strangers, unless a visitor undoes it."
        } else {
          "This leaves {both} with no link."
        }
      )
    }
  }

  sentences
}
