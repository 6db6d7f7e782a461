// One game, as it's saved. Only this module can change a valley, so the code that does is in its
// parts, in valley/.
import json { Json }
import random { Rng }
import ./duck { Duck, Temperament, will_pair }
import ./encounter { Encounter, Occasion, keeps }
import ./heredity
import ./history { Ending, History }
import ./place { Place }
import ./ring { Pair, Ring, are_distinct, five_youngest }
import ./routine { Routine }
import ./visit_specs { are_visits_of, follows, left_in, living_after, were_residents }
import ./visitors { settled_borders }
import ./visits

part valley/turns, valley/temperament, valley/season_end, valley/past

// It takes two to found a pond.
pub const smallest_brood = 2
pub const largest_brood = 3

pub type Valley {
  pub readonly seed: u32,
  pub readonly temperament: Temperament,
  pub readonly season: Int,
  pub readonly ring: Ring,
  // The clutch that's waiting for the player to choose a brood from it.
  pub readonly nest: Encounter?,
  pub readonly notebook: List<Encounter>,
  // How many seasons it took to complete the ring for the first time.
  pub readonly completed_in: Int?,
  hatched: Size,
  // The temperament that the valley began with, while the ducks have another.
  // valley/temperament.stet says why it's kept this way.
  changed_from: Temperament? = none,
  // A new valley has no history until a season ends, and nor does a save from before there was one.
  // So read it through `history()`.
  recorded: History? = none,
}
  // Ducks have had ducklings exactly when the pairing rule allowed it at the time. A save is
  // checked against these as it's read, and that can't call `temperament_of`.
  claim every entry in @notebook {
    entry.is_fair(entry.went_by(@changed_from else @temperament))
  }
  claim if @nest is some(nest) { will_pair(nest.pair.first, nest.pair.second, @temperament) }
  claim if @nest is some(nest) {
    nest.went_by(@changed_from else @temperament) == @temperament
  }
  // No two ducks in the valley share an id, and none has an id that's yet to be given out.
  claim @ring.has_distinct_ids() and @ring.has_ids_below(@hatched)
  claim if @nest is some(nest) {
    are_distinct(nest.ducklings) and every duckling in nest.ducklings {
      duckling.id < @hatched and @ring.has_ids_below(duckling.id)
    }
  }
  // Seasons count from 1, and each takes a clutch, which is noted.
  claim 1 <= @season <= @notebook.size + if @nest is none { 1 } else { 0 }
  claim @nest is none or @notebook.last() == @nest
  // A history has every season since its first, and replaying it gives today's ponds.
  claim if @recorded is some(past) {
    past.first_season >= 0
      and past.first_season + past.endings.size == @season - 1
      and past.leads_to(@notebook, @ring)
  }
  // No move, even one that's added later, loses an entry or changes the rule that it's replayed by.
  claim every method {
    keeps(@notebook, old @notebook) and @first_temperament() == old @first_temperament()
  }

pub Valley is Json

pub fn Valley.new(seed: u32, temperament: Temperament) -> Valley {
  var rng = random.new(seed), ponds = Ring()
  founders = numbered(heredity.founders(edit rng), 0)
  ponds.admit(:home, founders)
  Valley.with_ducks(seed, temperament, ponds, founders.size)
}

pub fn Valley.with_ducks(
  seed: u32,
  temperament: Temperament,
  take ponds: Ring,
  hatched: Size,
) -> Valley {
  proved require ponds.has_distinct_ids() and ponds.has_ids_below(hatched)

  Valley {
    seed,
    temperament,
    season: 1,
    ring: ponds,
    nest: none,
    notebook: [],
    completed_in: none,
    hatched,
  }
}

fn numbered(routines: [Routine], first_id: Size) -> List<Duck> {
  List.filled_by(routines.size, at => Duck { id: first_id + at, routine: routines[at] })
}

// Chance follows from the seed, so reloading the page can't change how anything turns out.
fn Valley.luck(self) -> Rng { random.stream(@seed, @hatched + @season) }

pub fn Valley.has_won(self) -> Bool { @completed_in is not none }
