// The three parts of the challenge, and how each one stands.
import icons { Icon }
import ../rules/duck { Temperament }
import ../rules/place { Place }
import ../rules/ring { Ring }

pub view Goals(ponds: Ring, temperament: Temperament) {
  live links = ponds.links(temperament)
  live settled = ponds.settled().size
  live chain = @links[..Int(Place.east_end)].map(link => link is :linked(_))
  live linked = @chain.count(is_linked => is_linked)
  live ends = @links[Int(Place.east_end)]
  live needed = temperament.allowed + 1
  live ends_progress = match @ends.closest() {
    some(pair) => "{pair.differences()} apart, {@needed} needed"
    none => "Yet to meet"
  }

  <ul class="goals" aria-label="Goals">
    <Goal
      title="Settle the ring"
      progress="{@settled} of {Place.all.size} ponds"
      is_met={@settled == Place.all.size}
    />
    <Goal
      title="Link the neighbors"
      progress="{@linked} of {@chain.size} links"
      is_met={@linked == @chain.size}
    />
    <Goal title="Part the two ends" progress={@ends_progress} is_met={@ends is :parted(_)}/>
  </ul>
}

view Goal(title: Str, progress: Str, is_met: Bool) {
  <li class.met={is_met}>
    <span class="tick" role="img" aria-label={if is_met { "Done" } else { "To do" }}>
      <Icon name={if is_met { icons.circle_check } else { icons.circle_dashed }}/>
    </span>
    <div><strong>{title}</strong><small>{progress}</small></div>
  </li>
}
