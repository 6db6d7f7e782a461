// A courtship that has taken place, as the notebook keeps it.
import json { Json }
import ./duck { Duck, Temperament, will_pair }
import ./place { Place }
import ./ring { Pair }

// The first duck of the pair came from `from`, and courted the second at `to`. They're the same
// pond unless it was a visitor. A pair that refused each other has no ducklings.
pub data Encounter {
  season: Int,
  from: Place,
  to: Place,
  pair: Pair,
  ducklings: List<Duck>,
  // The temperament that it went by, unless that's the one that its valley began with.
  // valley/temperament.stet says why it's kept this way.
  changed_to: Temperament? = none,
}

pub Encounter is Json

pub fn Encounter.is_refusal(self) -> Bool { @ducklings.is_empty() }

pub fn Encounter.is_visit(self) -> Bool { @from != @to }

// How particular its ducks were, given the temperament that its valley began with.
pub fn Encounter.went_by(self, first: Temperament) -> Temperament { @changed_to else first }

// It makes no difference which duck asked, or how many differences were allowed.
pub fn Encounter.repeats(self, earlier: Encounter) -> Bool {
  (@season, @from, @to) == (earlier.season, earlier.from, earlier.to)
    and (earlier.pair == @pair or earlier.pair == @pair.swapped())
    and earlier.ducklings == @ducklings
}

// Whether it went as the pairing rule says that it must.
pub fn Encounter.is_fair(self, temperament: Temperament) -> Bool {
  @is_refusal() == not will_pair(@pair.first, @pair.second, temperament)
}

// When some courtships take place, and the temperament that they go by.
pub data Occasion { season: Int, temperament: Temperament, changed_to: Temperament? }

pub fn Occasion.note(self, from: Place, to: Place, pair: Pair, ducklings: [Duck]) -> Encounter {
  Encounter { season: @season, from, to, pair, ducklings, changed_to: @changed_to }
}

// Whether an entry is noted as of this occasion, and kept the pairing rule then.
pub spec fn Occasion.governs(self, entry: Encounter) -> Bool {
  entry.season == @season and entry.changed_to == @changed_to and entry.is_fair(@temperament)
}

// Whether the later notebook still has all of the earlier one.
pub spec fn keeps(later: [Encounter], earlier: [Encounter]) -> Bool {
  later.size >= earlier.size and later[..earlier.size] == earlier
}
