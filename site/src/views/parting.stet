// The two lines of descent that led to the ducks of a courtship.
import ../rules/duck { Duck }
import ../rules/encounter { Encounter }
import ../rules/lineage { Kin, how_they_parted }
import ../rules/ring { Pair }
import ./moves { Tiles }
import ./portrait { Portrait }
import ./score { Changes }

pub view HowTheyParted(notebook: [Encounter], pair: Pair, on.open: Duck) {
  live parting = how_they_parted(notebook, pair)

  <p class="ancestor">
    if @parting.ancestor is some(shared) {
      "Their last shared ancestor is "<strong>{shared.name()}</strong>"."
    } else {
      "They share no ancestor, so each is traced to a founder."
    }
  </p>
  <div class="lines">
    <Line to={pair.first} line={@parting.first} on.open={on.open(value)}/>
    <Line to={pair.second} line={@parting.second} on.open={on.open(value)}/>
  </div>
}

// A long game's lines have hundreds of ducks, so only those in view are drawn.
view Line(to: Duck, line: [Kin], on.open: Duck) {
  <section>
    <h3>"The line to {to.name()}"</h3>
    <ol>
      for at, kin in line key at row_height 100 {
        <li class="generation" class.last={at == line.size - 1}>
          <span class="cameo"><Portrait sitter={kin.duck}/></span>
          <div>
            <p>
              <button
                class="link"
                aria-label="{kin.duck.name()}’s family"
                on.click={on.open(kin.duck)}
              >
                {kin.duck.name()}
              </button>
              <small class="hatched">
                if kin.birth is some(entry) {
                  "Season {entry.season}, {entry.to.title}"
                } else {
                  "A founder"
                }
              </small>
            </p>
            if at > 0 {
              before = line[at - 1].duck
              <small class="apart">
                "{before.differences(kin.duck).with_noun("difference", "differences")} from {before.name()}"
              </small>
              <Changes from={before.routine} to={kin.duck.routine}/>
            } else {
              <Tiles moves={kin.duck.routine}/>
            }
          </div>
        </li>
      }
    </ol>
  </section>
}
