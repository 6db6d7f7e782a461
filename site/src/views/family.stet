// A dialog about where ducks came from. Each relative opens in turn, and "Back" retraces the way.
import icons { Icon }
import widgets/dialog
import ../rules/comparison { line_up }
import ../rules/duck { Duck }
import ../rules/encounter { Encounter }
import ../rules/lineage { kin_of }
import ../rules/ring { Pair }
import ./moves { Tiles }
import ./parting { HowTheyParted }
import ./portrait { Portrait }
import ./score { Score }

pub const icon = icons.git_fork

pub type Topic = family(Duck) | parting(Pair)

// It keeps its own notebook, since another tab may start a new valley while it's open.
var notebook = List<Encounter>()
var trail = List<Topic>()

pub live is_open = not @trail.is_empty()

pub fn show(source: [Encounter], topic: Topic) {
  @notebook = source
  @trail = [topic]
}

fn go_on_to(relative: Duck) {
  @trail.push(:family(relative))
  Window.focus("family-title")
}

fn go_back() {
  _ = @trail.pop()
  Window.focus("family-title")
}

fn title_of(topic: Topic) -> Text {
  match topic {
    :family(subject) => "{subject.name()}’s family"
    :parting(pair) => "How {pair.first.name()} and {pair.second.name()} parted"
  }
}

pub view FamilyDialog() {
  topic = @trail.last() else return

  <dialog.Dialog class="roomy kinship" aria-label={title_of(topic)} on.close={@trail = []}>
    <header>
      <h2 id="family-title" tabindex="-1" autofocus>{title_of(topic)}</h2>
      if @trail.size > 1 {
        <button class="small" on.click={go_back()}><Icon name={icons.arrow_left}/>"Back"</button>
      }
      <button class="small" on.click={@trail = []}>"Close"</button>
    </header>
    match topic {
      :family(subject) => <Family subject={subject}/>
      :parting(pair) => <HowTheyParted notebook={@notebook} pair={pair} on.open={go_on_to(value)}/>
    }
  </dialog.Dialog>
}

view Family(subject: Duck) {
  live birth = kin_of(@notebook, subject).birth

  <div class="subject">
    <Portrait sitter={subject}/>
    <div>
      <p class="origin">
        if @birth is some(entry) {
          "{subject.name()} hatched in season {entry.season} in {entry.to.title}, to "
          "{entry.pair.first.name()} and {entry.pair.second.name()}."
        } else {
          "{subject.name()} is a founder, and was here from the start."
        }
      </p>
      <Tiles moves={subject.routine}/>
    </div>
  </div>
  if @birth is some(entry) {
    <ul class="parents" aria-label="Parents">
      for at, parent in [entry.pair.first, entry.pair.second] key at {
        <Parent parent={parent} duckling={subject}/>
      }
    </ul>
  }
}

view Parent(parent: Duck, duckling: Duck) {
  <li>
    <div class="who">
      <Portrait sitter={parent}/>
      <p>
        <strong>{parent.differences(duckling).with_noun("difference", "differences")}</strong>
        " from {parent.name()}"
      </p>
      <button class="small" on.click={go_on_to(parent)}>
        <Icon name={icon}/>"{parent.name()}’s family"
      </button>
    </div>
    <Score
      pair={Pair { first: parent, second: duckling }}
      beats={line_up(parent.routine, duckling.routine)}
    />
  </li>
}
