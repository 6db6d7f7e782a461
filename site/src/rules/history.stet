// The valley's past. The notebook already has every clutch and visit, so a history only adds the
// ponds that it began with and the brood that was kept each season. The rest is replayed.
import json { Json }
import ./duck { Duck }
import ./encounter { Encounter }
import ./place { Place }
import ./ring { Ring, five_youngest }

// How a season ended. Its nest is at `nest_at` in the notebook, and its visits come straight after.
// `kept` has the ids of the ducklings that settled in `pond`.
pub data Ending { nest_at: Size, visits: Size, pond: Place, kept: List<Size> }
pub Ending is Json

pub spec fn Ending.is_within(self, notebook: [Encounter]) -> Bool {
  @nest_at + @visits < notebook.size
}

pub fn Ending.brood(self, notebook: [Encounter]) -> List<Duck> {
  notebook[@nest_at].ducklings.filter(duckling => @kept.has(duckling.id))
}

// The ducklings that came to a pond in this season, in the order that they came.
pub fn Ending.arrivals(self, notebook: [Encounter], place: Place) -> List<Duck> {
  brood = if place == @pond { @brood(notebook) } else { [] }
  visits = notebook[@nest_at + 1..@nest_at + 1 + @visits]
  brood + visits.flat_map(entry => if entry.to == place { entry.ducklings } else { [] })
}

// `first_ponds` are as they stood at the end of `first_season`. The start counts as season 0.
pub data History { first_season: Int, first_ponds: Ring, endings: List<Ending> }
pub History is Json

pub fn History.last_season(self) -> Int { @first_season + @endings.size }

// Who lived in a pond once this many of the recorded seasons had ended.
pub spec fn History.living(self, notebook: [Encounter], ended: Int, pond: Place) -> [Duck] {
  newcomers = @endings[..ended].flat_map(ending => ending.arrivals(notebook, pond))
  five_youngest(@first_ponds.ducks(pond) + newcomers)
}

pub spec fn History.leads_to(self, notebook: [Encounter], ponds: Ring) -> Bool {
  (every ending in @endings { ending.is_within(notebook) })
    and every pond in Place.all { @living(notebook, @endings.size, pond) == ponds.ducks(pond) }
}

// The ponds at the end of each season, from the first to the last.
pub fn History.replay(self, notebook: [Encounter]) -> List<Ring> {
  var ponds = copy @first_ponds, seasons: List<Ring> = [@first_ponds]
  for ending in @endings {
    for pond in Place.all {
      for newcomer in ending.arrivals(notebook, pond) { ponds.admit(pond, [newcomer]) }
    }

    seasons.push(ponds)
  }

  seasons
}
