// What a season's visits must look like in the notebook. Only claims use these.
import ./duck { Duck }
import ./encounter { Encounter }
import ./place { Place, are_neighbors }
import ./ring { Ring, five_youngest }
import ./visitors { Visit }

// Whether there's one entry for each planned visit, in the same order.
pub spec fn follows(noted: [Encounter], planned: [Visit]) -> Bool {
  noted.size == planned.size and every at, entry in noted {
    entry.from == planned[at].from and entry.to == planned[at].to
  }
}

// The ducklings that these visits left in a pond.
pub spec fn left_in(pond: Place, noted: [Encounter]) -> [Duck] {
  noted.flat_map(entry => if entry.to == pond { entry.ducklings } else { [] })
}

// Who lives in a pond once these visits are over.
pub spec fn living_after(noted: [Encounter], ponds: Ring, pond: Place) -> [Duck] {
  five_youngest(ponds.ducks(pond) + left_in(pond, noted))
}

// Whether the visitor and its host were both in their ponds when each visit's turn came.
pub spec fn were_residents(noted: [Encounter], ponds: Ring) -> Bool {
  every at, entry in noted {
    living_after(noted[..at], ponds, entry.from).has(entry.pair.first)
      and living_after(noted[..at], ponds, entry.to).has(entry.pair.second)
  }
}

pub spec fn are_visits_of(noted: [Encounter], season: Int) -> Bool {
  every entry in noted {
    entry.season == season and are_neighbors(entry.from, entry.to) and entry.ducklings.size <= 1
  }
}

// Making room after each visit leaves the same ducks as making it once for all their ducklings.
pub proof fn one_more_visit(noted: [Encounter], entry: Encounter, ponds: Ring) {
  claim every pond: Place {
    living_after(noted + [entry], ponds, pond)
      == if pond == entry.to {
        five_youngest(living_after(noted, ponds, pond) + entry.ducklings)
      } else {
        living_after(noted, ponds, pond)
      }
  }
}
