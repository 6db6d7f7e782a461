// The valley's past. The notebook already has every clutch and visit, so a history only adds the
// ponds that it began with and the brood that was kept each season. The rest is replayed.
import json { Json }
import ./duck { Duck }
import ./encounter { Encounter, keeps }
import ./place { Place }
import ./ring { Ring, capacity, five_youngest }
import ./visit_specs { left_in, living_after }

// How a season ended. Its nest is at `nest_at` in the notebook, and its visits come straight after.
// `kept` has the ids of the ducklings that settled in `pond`.
pub data Ending { nest_at: Size, visits: Size, pond: Place, kept: List<Size> }
pub Ending is Json

pub spec fn Ending.is_within(self, notebook: [Encounter]) -> Bool {
  @nest_at + @visits < notebook.size
}

pub fn Ending.brood(self, notebook: [Encounter]) -> List<Duck> {
  notebook[@nest_at].ducklings.filter(duckling => @kept.has(duckling.id))
}

// The ducklings that came to a pond in this season, in the order that they came.
pub spec fn Ending.newcomers(self, notebook: [Encounter], place: Place) -> [Duck] {
  brood = notebook[@nest_at].ducklings.filter(duckling => @kept.has(duckling.id))
  visits = notebook[@nest_at + 1..@nest_at + 1 + @visits]
  (if place == @pond { brood } else { [] }) + left_in(place, visits)
}

// Makes the season's changes again, to the ponds as they stood before it.
fn Ending.replay(self, notebook: [Encounter], edit ponds: Ring) {
  proved require @is_within(notebook)
  claim never panics
  claim every pond: Place {
    ponds.ducks(pond) == five_youngest((old ponds).ducks(pond) + @newcomers(notebook, pond))
  }

  ponds.admit(@pond, at_most_a_pondful(@brood(notebook)))
  spec settled = ponds
  visits = notebook[@nest_at + 1..@nest_at + 1 + @visits]
  for done, visit in visits {
    invariant every pond: Place {
      ponds.ducks(pond) == living_after(visits[..done], settled, pond)
    }

    proof visit_specs.one_more_visit(visits[..done], visit, settled)
    ponds.admit(visit.to, at_most_a_pondful(visit.ducklings))
  }
}

// Play never brings more at once than a pond holds, but an edited save might.
fn at_most_a_pondful(ducks: [Duck]) -> [Duck] { ducks[max(0, ducks.size - capacity)..] }

// `first_ponds` are as they stood at the end of `first_season`. The start counts as season 0.
pub data History { first_season: Int, first_ponds: Ring, endings: List<Ending> }
pub History is Json

pub fn History.last_season(self) -> Int { @first_season + @endings.size }

// Who lived in a pond once this many of the recorded seasons had ended.
pub spec fn History.living(self, notebook: [Encounter], ended: Int, pond: Place) -> [Duck] {
  require @is_within(notebook) and 0 <= ended <= @endings.size
  claim result.size <= capacity

  newcomers = @endings[..ended].flat_map(ending => ending.newcomers(notebook, pond))
  five_youngest(@first_ponds.ducks(pond) + newcomers)
}

pub spec fn History.is_within(self, notebook: [Encounter]) -> Bool {
  every ending in @endings { ending.is_within(notebook) }
}

pub spec fn History.accounts_for(self, notebook: [Encounter], ponds: Ring) -> Bool {
  @is_within(notebook)
    and every pond in Place.all { @living(notebook, @endings.size, pond) == ponds.ducks(pond) }
}

// A save is checked against this as it's read, and that can't run `living`.
pub fn History.leads_to(self, notebook: [Encounter], today: Ring) -> Bool {
  claim never panics
  claim result == @accounts_for(notebook, today)

  if @endings.any(ending => ending.nest_at + ending.visits >= notebook.size) { return false }
  var ponds = copy @first_ponds
  for done, ending in @endings {
    invariant every pond: Place { ponds.ducks(pond) == @living(notebook, done, pond) }

    proof one_more_season(self, notebook, done)
    ending.replay(notebook, edit ponds)
  }

  Place.all.all(pond => ponds.ducks(pond) == today.ducks(pond))
}

pub spec fn History.begins_with(self, earlier: History) -> Bool {
  @first_season == earlier.first_season
    and @first_ponds == earlier.first_ponds
    and @endings.size >= earlier.endings.size
    and @endings[..earlier.endings.size] == earlier.endings
}

// The ponds at the end of each season, from the first to the last.
pub fn History.replay(self, notebook: [Encounter]) -> List<Ring> {
  proved require @is_within(notebook)
  claim result.size == @endings.size + 1
  claim every ended, ponds in result {
    every pond: Place { ponds.ducks(pond) == @living(notebook, ended, pond) }
  }

  var seasons: List<Ring> = [@first_ponds]
  for done, ending in @endings {
    invariant seasons.size == done + 1
    invariant every ended, ponds in seasons {
      every pond: Place { ponds.ducks(pond) == @living(notebook, ended, pond) }
    }

    proof one_more_season(self, notebook, done)
    var next = seasons[done]
    ending.replay(notebook, edit next)
    seasons.push(next)
  }

  seasons
}

// Making room each season leaves the same ducks as making it once for all the newcomers.
proof fn one_more_season(past: History, notebook: [Encounter], ended: Int) {
  require past.is_within(notebook) and 0 <= ended < past.endings.size
  claim every pond: Place {
    past.living(notebook, ended + 1, pond) == five_youngest(
      past.living(notebook, ended, pond) + past.endings[ended].newcomers(notebook, pond)
    )
  }
}

// What's added to a history and its notebook makes no difference to the seasons that it had.
pub proof fn seasons_stay(
  past: History,
  notebook: [Encounter],
  later: History,
  longer: [Encounter],
  ended: Int,
) {
  require past.is_within(notebook)
    and later.is_within(longer)
    and later.begins_with(past)
    and 0 <= ended <= past.endings.size
  require keeps(longer, notebook)
  claim every pond: Place {
    later.living(longer, ended, pond) == past.living(notebook, ended, pond)
  }

  decreases ended

  if ended > 0 {
    seasons_stay(past, notebook, later, longer, ended - 1)
    one_more_season(past, notebook, ended - 1)
  }
}

// A history that accounted for the ponds before a season does so after it, given its ending.
pub proof fn still_accounts_for(
  past: History,
  notebook: [Encounter],
  before: Ring,
  later: History,
  longer: [Encounter],
  after: Ring,
) {
  require past.accounts_for(notebook, before)
  require later.begins_with(past) and later.endings.size == past.endings.size + 1

  spec ending = later.endings[past.endings.size]

  require ending.is_within(longer)
  require keeps(longer, notebook)
  require every pond: Place {
    after.ducks(pond) == five_youngest(before.ducks(pond) + ending.newcomers(longer, pond))
  }

  claim later.accounts_for(longer, after)

  seasons_stay(past, notebook, later, longer, past.endings.size)
  one_more_season(later, longer, past.endings.size)
}
