// The seasons that have ended, and the proof that no turn changes them.
part of valley

pub fn Valley.last_visits(self) -> List<Encounter> {
  @notebook.filter(entry => entry.is_visit() and entry.season == @season - 1)
}

pub fn Valley.noted_in(self, season: Int) -> List<Encounter> {
  @notebook.filter(entry => entry.season == season)
}

// With nothing recorded, history begins with the ponds as they are. They only change as a season
// ends, so that's how the last one left them.
pub fn Valley.history(self) -> History {
  claim result.first_season + result.endings.size == @season - 1
    and result.accounts_for(@notebook, @ring)

  @recorded else History { first_season: @season - 1, first_ponds: @ring, endings: [] }
}

// The ponds at the end of each season of the history, from its first.
pub fn Valley.past_ponds(self) -> List<Ring> {
  // The season that has just ended is shown as the ponds stand.
  claim result.size == @season - @history().first_season
  claim every pond: Place { result[result.size - 1].ducks(pond) == @ring.ducks(pond) }

  @history().replay(@notebook)
}

// The temperament that each season of the history ended with, from its first. No change can be
// older than the history, so that begins with the valley's first temperament.
pub fn Valley.past_temperaments(self) -> List<Temperament> {
  [@first_temperament()]
    + @history().endings.map(ending => @temperament_of(@notebook[ending.nest_at]))
}

spec fn Valley.noted_since(self, earlier: Valley) -> [Encounter] {
  @notebook[earlier.notebook.size..]
}

// Whether the history and the notebook have only been added to, for later seasons and by the
// temperament that the ducks had.
spec fn Valley.carries_on_from(self, earlier: Valley) -> Bool {
  keeps(@notebook, earlier.notebook)
    and @history().begins_with(earlier.history())
    and @first_temperament() == earlier.first_temperament()
    and every entry in @noted_since(earlier) {
      entry.season >= earlier.season and @temperament_of(entry) == earlier.temperament
    }
}

// Every turn carries on from the one before, so a season that has ended never looks different.
pub proof fn the_past_stays(earlier: Valley, later: Valley, ended: Int) {
  require later.carries_on_from(earlier) and 0 <= ended < earlier.past_ponds().size

  spec season = earlier.history().first_season + ended
  claim every pond: Place {
    later.past_ponds()[ended].ducks(pond) == earlier.past_ponds()[ended].ducks(pond)
  }

  claim later.past_temperaments()[ended] == earlier.past_temperaments()[ended]
  claim later.noted_in(season) == earlier.noted_in(season)
  claim ended == 0
    or later.history().endings[ended - 1].brood(later.notebook)
      == earlier.history().endings[ended - 1].brood(earlier.notebook)

  history.seasons_stay(earlier.history(), earlier.notebook, later.history(), later.notebook, ended)
}
