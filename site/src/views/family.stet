// A dialog about where ducks came from. Each relative opens in turn, and "Back" retraces the way.
import icons { Icon }
import widgets/dialog
import ../overlay { Topic }
import ../rules/comparison { line_up }
import ../rules/duck { Duck }
import ../rules/encounter { Encounter }
import ../rules/lineage { kin_of }
import ../rules/ring { Pair }
import ./moves { Tiles }
import ./parting { HowTheyParted }
import ./portrait { Portrait }
import ./score { Score }

pub const icon = icons.git_fork

pub fn show(notebook: [Encounter], topic: Topic) { overlay.show(:family(notebook, topic)) }

fn title_of(topic: Topic) -> Text {
  match topic {
    :family(subject) => "{subject.name()}’s family"
    :parting(pair) => "How {pair.first.name()} and {pair.second.name()} parted"
  }
}

pub view FamilyDialog(notebook: [Encounter], first: Topic, on.close) {
  // The relatives that have been opened since the first topic, with the latest last.
  var trail = List<Duck>()
  live topic: Topic = if @trail.last() is some(relative) { :family(relative) } else { first }

  fn go_on_to(relative: Duck) {
    @trail.push(relative)
    Window.focus("family-title")
  }

  fn go_back() {
    _ = @trail.pop()
    Window.focus("family-title")
  }

  <dialog.Dialog class="roomy kinship" aria-label={title_of(@topic)} on.close={on.close()}>
    <header>
      <h2 id="family-title" tabindex="-1" autofocus>{title_of(@topic)}</h2>
      if not @trail.is_empty() {
        <button class="small" on.click={go_back()}><Icon name={icons.arrow_left}/>"Back"</button>
      }
      <button class="small" on.click={on.close()}>"Close"</button>
    </header>
    match @topic {
      :family(subject) => <Family notebook={notebook} subject={subject} on.open={go_on_to(value)}/>
      :parting(pair) => <HowTheyParted notebook={notebook} pair={pair} on.open={go_on_to(value)}/>
    }
  </dialog.Dialog>
}

view Family(notebook: [Encounter], subject: Duck, on.open: Duck) {
  live birth = kin_of(notebook, subject).birth

  <div class="subject">
    <Portrait sitter={subject}/>
    <div>
      <p class="origin">
        if @birth is some(entry) {
          "{subject.name()} hatched in season {entry.season} in {entry.to.title}, to "
          "{entry.pair.first.name()} and {entry.pair.second.name()}."
        } else {
          "{subject.name()} is a founder, and was here from the start."
        }
      </p>
      <Tiles moves={subject.routine}/>
    </div>
  </div>
  if @birth is some(entry) {
    <ul class="parents" aria-label="Parents">
      for at, parent in [entry.pair.first, entry.pair.second] key at {
        <Parent parent={parent} duckling={subject} on.open={on.open(parent)}/>
      }
    </ul>
  }
}

view Parent(parent: Duck, duckling: Duck, on.open) {
  <li>
    <div class="who">
      <Portrait sitter={parent}/>
      <p>
        <strong>{parent.differences(duckling).with_noun("difference", "differences")}</strong>
        " from {parent.name()}"
      </p>
      <button class="small" on.click={on.open()}>
        <Icon name={icon}/>"{parent.name()}’s family"
      </button>
    </div>
    <Score
      pair={Pair { first: parent, second: duckling }}
      beats={line_up(parent.routine, duckling.routine)}
    />
  </li>
}
