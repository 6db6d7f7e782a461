// One game. Each season the player pairs two ducks, and settles a brood from their clutch.
import json { Json }
import random { Rng }
import ./duck { Duck, Temperament, will_pair }
import ./encounter { Encounter, Occasion, keeps }
import ./heredity
import ./history { Ending, History }
import ./place { Place }
import ./ring { Pair, Ring, are_distinct, five_youngest }
import ./routine { Routine }
import ./visit_specs { are_visits_of, follows, left_in, living_after, were_residents }
import ./visitors { settled_borders }
import ./visits

// It takes two to found a pond.
pub const smallest_brood = 2
pub const largest_brood = 3

pub type Valley {
  pub readonly seed: u32,
  pub readonly temperament: Temperament,
  pub readonly season: Int,
  pub readonly ring: Ring,
  // The clutch that's waiting for the player to choose a brood from it.
  pub readonly nest: Encounter?,
  pub readonly notebook: List<Encounter>,
  // How many seasons it took to complete the ring for the first time.
  pub readonly completed_in: Int?,
  hatched: Size,
  // The temperament that the valley began with, while the ducks have another.
  changed_from: Temperament? = none,
  // This is none until a season ends, in a new valley and in a save from before there was one.
  recorded: History? = none,
}
  // Ducks have had ducklings exactly when the pairing rule allowed it at the time. A save is
  // checked against these as it's read, and that can't call `temperament_of`.
  claim every entry in @notebook {
    entry.is_fair(entry.went_by(@changed_from else @temperament))
  }
  claim if @nest is some(nest) { will_pair(nest.pair.first, nest.pair.second, @temperament) }
  claim if @nest is some(nest) {
    nest.went_by(@changed_from else @temperament) == @temperament
  }
  // No two ducks in the valley share an id, and none has an id that's yet to be given out.
  claim @ring.has_distinct_ids() and @ring.has_ids_below(@hatched)
  claim if @nest is some(nest) {
    are_distinct(nest.ducklings) and every duckling in nest.ducklings {
      duckling.id < @hatched and @ring.has_ids_below(duckling.id)
    }
  }
  // Seasons count from 1, and each takes a clutch, which is noted.
  claim 1 <= @season <= @notebook.size + if @nest is none { 1 } else { 0 }
  claim @nest is none or @notebook.last() == @nest
  // A history has every season since its first, and replaying it gives today's ponds.
  claim if @recorded is some(past) {
    past.first_season >= 0
      and past.first_season + past.endings.size == @season - 1
      and past.leads_to(@notebook, @ring)
  }
  // No move, even one that's added later, loses an entry or changes the rule that it's replayed by.
  claim every method {
    keeps(@notebook, old @notebook) and @first_temperament() == old @first_temperament()
  }

pub Valley is Json

pub fn Valley.new(seed: u32, temperament: Temperament) -> Valley {
  var rng = random.new(seed), ponds = Ring()
  founders = numbered(heredity.founders(edit rng), 0)
  ponds.admit(:home, founders)
  Valley.with_ducks(seed, temperament, ponds, founders.size)
}

pub fn Valley.with_ducks(
  seed: u32,
  temperament: Temperament,
  take ponds: Ring,
  hatched: Size,
) -> Valley {
  proved require ponds.has_distinct_ids() and ponds.has_ids_below(hatched)

  Valley {
    seed,
    temperament,
    season: 1,
    ring: ponds,
    nest: none,
    notebook: [],
    completed_in: none,
    hatched,
  }
}

fn numbered(routines: [Routine], first_id: Size) -> List<Duck> {
  List.filled_by(routines.size, at => Duck { id: first_id + at, routine: routines[at] })
}

// Chance follows from the seed, so reloading the page can't change how anything turns out.
fn Valley.luck(self) -> Rng { random.stream(@seed, @hatched + @season) }

pub fn Valley.has_won(self) -> Bool { @completed_in is not none }

pub fn Valley.first_temperament(self) -> Temperament { @changed_from else @temperament }

// How particular the ducks were when this courtship took place.
pub fn Valley.temperament_of(self, entry: Encounter) -> Temperament {
  entry.went_by(@first_temperament())
}

// When a courtship would take place now, and by which temperament.
fn Valley.occasion(self) -> Occasion {
  changed_to = if @changed_from is none { none } else { some(@temperament) }
  Occasion { season: @season, temperament: @temperament, changed_to }
}

// All that a player can do to a valley. A `nest` is the clutch that they were shown.
pub type Turn =
  | court(Place, Pair)
  | settle(nest: Encounter, ids: List<Size>, place: Place)
  | release(nest: Encounter)
  | change(Temperament)

// Whether the player saw this duck, and chose to send it to this pond.
spec fn Turn.sends(self, duckling: Duck, pond: Place) -> Bool {
  self is :settle(nest, ids, place)
    and nest.ducklings.has(duckling)
    and ids.has(duckling.id)
    and pond == place
}

// Another tab may have played on, or started a new valley, since the turn's choices were shown.
pub fn Valley.play(edit self, turn: Turn) {
  claim @carries_on_from(old self)

  // No duck moves into a pond unless the player sent it there, or it's a visitor's duckling.
  claim every pond: Place {
    every resident in @ring.ducks(pond) {
      (old @ring).ducks(pond).has(resident)
        or turn.sends(resident, pond)
        or (@season > old @season and left_in(pond, @noted_since(old self)).has(resident))
    }
  }

  // No clutch is lost, and no season passes, by a choice that was made about another clutch.
  claim if (old @nest is not none and @nest != old @nest) or @season != old @season {
    turn is :settle(nest, _, _) | :release(nest) and old @nest == nest
  }

  // The ducks only become more or less particular when the player says so.
  claim turn is :change(_) or @temperament == old @temperament

  // A turn that fits the valley is taken.
  claim match turn {
    :court(place, pair) => if old @can_court(place, pair) {
      @nest?.pair == pair or @notes_refusal(place, pair)
    }
    :settle(nest, ids, place) => if old @nest == nest and old @can_settle(ids, place) {
      @is_a_season_after(old self)
        and every duckling in old @brood(ids) { @ring.ducks(place).has(duckling) }
    }
    :release(nest) => if old @nest == nest { @is_a_season_after(old self) }
    :change(chosen) => if old @nest is none { @temperament == chosen }
  }

  match turn {
    :court(place, pair) => @court(place, pair)
    :settle(nest, ids, place) => if @nest == nest { @settle(ids, place) }
    :release(nest) => if @nest == nest { @release() }
    :change(chosen) => @change_temperament(chosen)
  }
}

// A waiting clutch rules this out, so a season always ends with the temperament of its nest.
pub fn Valley.change_temperament(edit self, chosen: Temperament) {
  claim if old @nest is not none or chosen == old @temperament {
    identical(self, old self)
  } else {
    @temperament == chosen
  }

  // It moves no duck, alters no routine, passes no season, and neither wins nor undoes a win.
  claim @ring == old @ring and @season == old @season and @completed_in == old @completed_in
  claim @nest == old @nest and @notebook == old @notebook and @carries_on_from(old self)

  // Nor is it a way to try for a better clutch.
  claim every pair: Pair { @clutch_of(pair) == (old self).clutch_of(pair) }

  if @nest is not none or chosen == @temperament { return }
  first = @first_temperament()
  @temperament = chosen
  @changed_from = if chosen == first { none } else { first }
}

pub fn Valley.can_court(self, place: Place, pair: Pair) -> Bool {
  // Any two ducks of a pond may court, unless a clutch is waiting.
  spec are_residents = every suitor in [pair.first, pair.second] { @ring.ducks(place).has(suitor) }
  claim result == (are_residents and pair.first != pair.second and @nest is none)

  residents = @ring.ducks(place)
  @nest is none
    and pair.first != pair.second
    and residents.has(pair.first)
    and residents.has(pair.second)
}

// Whether these two ducks have refused each other in this pond this season, whichever asked.
spec fn Valley.notes_refusal(self, place: Place, pair: Pair) -> Bool {
  any entry in @notebook {
    entry.is_refusal()
      and entry.season == @season
      and entry.from == place
      and entry.to == place
      and (entry.pair == pair or entry.pair == Pair { first: pair.second, second: pair.first })
  }
}

// The ducklings that this pair would hatch, if they nested now.
fn Valley.clutch_of(self, pair: Pair) -> List<Duck> {
  var rng = @luck()
  numbered(heredity.clutch(pair.first.routine, pair.second.routine, edit rng), @hatched)
}

// Introduces two ducks of one pond, who nest if they're willing. A refusal costs no time.
pub fn Valley.court(edit self, place: Place, pair: Pair) {
  spec is_willing = will_pair(pair.first, pair.second, old @temperament)
  claim if not old @can_court(place, pair) {
    identical(self, old self)
  } else if is_willing {
    @nest is some(nest)
      and @notebook == old @notebook + [nest]
      and nest.pair == pair
      and nest.season == @season
      and nest.from == place
      and nest.to == place
      and nest.ducklings.size == 5
      and nest.ducklings == old @clutch_of(pair)
  } else {
    @nest is none and @notes_refusal(place, pair)
  }

  // A refusal leaves the luck alone, so one that a change brought about alters no clutch.
  claim is_willing or every other: Pair { @clutch_of(other) == (old self).clutch_of(other) }

  // A refusal that's repeated in a season is noted once.
  claim @notebook.size <= old @notebook.size + 1
  claim if not is_willing and old @notes_refusal(place, pair) { identical(self, old self) }
  claim @ring == old @ring and @season == old @season and @carries_on_from(old self)

  if not @can_court(place, pair) { return }
  var entry = @occasion().note(place, place, pair, [])
  if will_pair(pair.first, pair.second, @temperament) {
    entry.ducklings = @clutch_of(pair)
    @hatched += entry.ducklings.size
    @nest = entry
  } else if @notebook.any(earlier => entry.repeats(earlier)) {
    return
  }

  @notebook.push(entry)
  if @recorded is some(past) {
    proof history.seasons_stay(past, old @notebook, past, @notebook, past.endings.size)
  }
}

// The nest's ducklings that have these ids.
pub fn Valley.brood(self, ids: [Size]) -> List<Duck> {
  claim every chosen in result {
    @nest is some(nest) and nest.ducklings.has(chosen) and ids.has(chosen.id)
  }

  claim if @nest is some(nest) {
    every duckling in nest.ducklings { result.has(duckling) == ids.has(duckling.id) }
  }

  claim are_distinct(result)

  nest = @nest else return []
  nest.ducklings.filter(duckling => ids.has(duckling.id))
}

pub fn Valley.can_settle(self, ids: [Size], place: Place) -> Bool {
  claim result
    == (@nest is some(nest)
      and nest.to.can_send_to(place)
      and 2 <= nest.ducklings.count(duckling => ids.has(duckling.id)) <= 3)

  nest = @nest else return false
  nest.to.can_send_to(place) and smallest_brood <= @brood(ids).size <= largest_brood
}

// Moves the chosen ducklings into a pond, lets the rest fly away, and ends the season.
pub fn Valley.settle(edit self, ids: [Size], place: Place) {
  spec is_allowed = old @can_settle(ids, place)
  spec chosen = old @brood(ids)
  claim if is_allowed { @is_a_season_after(old self) } else { identical(self, old self) }
  claim @carries_on_from(old self)

  // Just the chosen ducklings arrive, in the chosen pond. Any other newcomer is a visitor's.
  claim if is_allowed {
    every pond: Place {
      brood = if pond == place { chosen[..] } else { [] }
      @ring.ducks(pond)
        == five_youngest((old @ring).ducks(pond) + brood + left_in(pond, @noted_since(old self)))
    }
  }

  // The season's visitors never crowd out a duckling that the player has just chosen.
  claim if is_allowed {
    every duckling in chosen { @ring.ducks(place).has(duckling) }
  }

  if not @can_settle(ids, place) { return }
  @end_season(ids, place)
}

// Lets the whole clutch fly away. That still takes the season, so a second try isn't free.
pub fn Valley.release(edit self) {
  claim @nest is none and @carries_on_from(old self)
  claim if old @nest is none { identical(self, old self) } else { @is_a_season_after(old self) }

  // None of the clutch stays, so any newcomer is a visitor's.
  claim every pond: Place {
    @ring.ducks(pond) == living_after(@noted_since(old self), old @ring, pond)
  }

  nursery = @nest?.to else return
  prove @brood([]).is_empty()
  @end_season([], nursery)
}

// The brood settles, the visitors fly, the ring is judged, and the history gains the season.
fn Valley.end_season(edit self, kept: [Size], pond: Place) {
  proved require @nest is not none and @brood(kept).size <= largest_brood
  claim @is_a_season_after(old self) and @carries_on_from(old self)
  claim every place: Place {
    brood = if place == pond { (old @brood(kept))[..] } else { [] }
    @ring.ducks(place)
        == five_youngest((old @ring).ducks(place) + brood + left_in(place, @noted_since(old self)))
      and left_in(place, @noted_since(old self)).size <= 2
  }

  // Every planned visit is received and noted, in turn, and its ducks live in their ponds then.
  claim any visitors.plan(ponds, _) returned planned {
    follows(@noted_since(old self), planned)
      and were_residents(@noted_since(old self), ponds)
      and every place: Place {
        brood = if place == pond { (old @brood(kept))[..] } else { [] }
        ponds.ducks(place) == five_youngest((old @ring).ducks(place) + brood)
      }
  }

  // The history has the very brood that was kept, and the pond that it went to.
  claim @history().endings.last() is some(ending)
    and ending.pond == pond
    and ending.brood(@notebook) == old @brood(kept)
  claim @past_temperaments().last() == @temperament

  // A method can only be called while the valley's claims hold, so these come before it changes.
  var past = @history(), rng = @luck()
  (settlers, occasion) = (@brood(kept), @occasion())

  @ring.admit(pond, settlers)
  @nest = none
  planned_visits = visitors.plan(@ring, edit rng)
  noted = visits.receive_all(planned_visits, edit @ring, edit @hatched, occasion, edit rng)
  ending = Ending { nest_at: @notebook.size - 1, visits: noted.size, pond, kept }
  @notebook.extend(noted)
  if @completed_in is none and @ring.is_complete(@temperament) { @completed_in = @season }
  @season += 1

  prove ending.brood(@notebook) == settlers
  prove every place: Place {
    @ring.ducks(place) == five_youngest(
      (old @ring).ducks(place)
        + (if place == pond { settlers[..] } else { [] })
        + left_in(place, noted)
    )
  }

  prove every place: Place {
    @ring.ducks(place)
      == five_youngest((old @ring).ducks(place) + ending.newcomers(@notebook, place))
  }

  past.endings.push(ending)
  proof history.still_accounts_for(old @history(), old @notebook, old @ring, past, @notebook, @ring)
  @recorded = past
}

// However a season ends, its visitors fly, and only then is the ring judged.
spec fn Valley.is_a_season_after(self, earlier: Valley) -> Bool {
  first_completed = if earlier.completed_in is none and @ring.is_complete(@temperament) {
    some(earlier.season)
  } else {
    earlier.completed_in
  }

  @nest is none
    and @season == earlier.season + 1
    and keeps(@notebook, earlier.notebook)
    and are_visits_of(@noted_since(earlier), earlier.season)
    and @noted_since(earlier).size == min(3, settled_borders(@ring))
    and @completed_in == first_completed
}

spec fn Valley.noted_since(self, earlier: Valley) -> [Encounter] {
  @notebook[earlier.notebook.size..]
}

pub fn Valley.last_visits(self) -> List<Encounter> {
  @notebook.filter(entry => entry.is_visit() and entry.season == @season - 1)
}

pub fn Valley.noted_in(self, season: Int) -> List<Encounter> {
  @notebook.filter(entry => entry.season == season)
}

// With nothing recorded, history begins with the ponds as they are. They only change as a season
// ends, so that's how the last one left them.
pub fn Valley.history(self) -> History {
  claim result.first_season + result.endings.size == @season - 1
    and result.accounts_for(@notebook, @ring)

  @recorded else History { first_season: @season - 1, first_ponds: @ring, endings: [] }
}

// The ponds at the end of each season of the history, from its first.
pub fn Valley.past_ponds(self) -> List<Ring> {
  // The season that has just ended is shown as the ponds stand.
  claim result.size == @season - @history().first_season
  claim every pond: Place { result[result.size - 1].ducks(pond) == @ring.ducks(pond) }

  @history().replay(@notebook)
}

// The temperament that each season of the history ended with, from its first. No change can be
// older than the history, so that begins with the valley's first temperament.
pub fn Valley.past_temperaments(self) -> List<Temperament> {
  [@first_temperament()]
    + @history().endings.map(ending => @temperament_of(@notebook[ending.nest_at]))
}

// Whether the history and the notebook have only been added to, for later seasons and by the
// temperament that the ducks had.
spec fn Valley.carries_on_from(self, earlier: Valley) -> Bool {
  keeps(@notebook, earlier.notebook)
    and @history().begins_with(earlier.history())
    and @first_temperament() == earlier.first_temperament()
    and every entry in @noted_since(earlier) {
      entry.season >= earlier.season and @temperament_of(entry) == earlier.temperament
    }
}

// Every turn carries on from the one before, so a season that has ended never looks different.
pub proof fn the_past_stays(earlier: Valley, later: Valley, ended: Int) {
  require later.carries_on_from(earlier) and 0 <= ended < earlier.past_ponds().size

  spec season = earlier.history().first_season + ended
  claim every pond: Place {
    later.past_ponds()[ended].ducks(pond) == earlier.past_ponds()[ended].ducks(pond)
  }

  claim later.past_temperaments()[ended] == earlier.past_temperaments()[ended]
  claim later.noted_in(season) == earlier.noted_in(season)
  claim ended == 0
    or later.history().endings[ended - 1].brood(later.notebook)
      == earlier.history().endings[ended - 1].brood(earlier.notebook)

  history.seasons_stay(earlier.history(), earlier.notebook, later.history(), later.notebook, ended)
}
