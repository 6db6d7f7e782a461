// What comes of the visits that visitors.stet plans. `hatched` is how many ducks have hatched so
// far, which is the next duckling's id.
import random { Rng }
import ./duck { Duck, will_pair }
import ./encounter { Encounter, Occasion }
import ./heredity
import ./place { Place, are_neighbors }
import ./ring { Ring, five_youngest }
import ./visit_specs { are_visits_of, follows, left_in, living_after, were_residents }
import ./visitors { Visit }

// Receives the visitors in turn, and gives the notebook's entry for each.
pub fn receive_all(
  planned: [Visit],
  edit ponds: Ring,
  edit hatched: Size,
  occasion: Occasion,
  edit rng: Rng,
) -> List<Encounter> {
  proved require ponds.has_distinct_ids() and ponds.has_ids_below(hatched)
  proved require every visit in planned {
    are_neighbors(visit.from, visit.to)
      and not ponds.ducks(visit.from).is_empty()
      and not ponds.ducks(visit.to).is_empty()
  }

  claim ponds.has_distinct_ids() and ponds.has_ids_below(hatched)
  claim follows(result, planned) and are_visits_of(result, occasion.season)
  claim every entry in result { occasion.governs(entry) }
  claim were_residents(result, old ponds)
  claim every pond: Place {
    ponds.ducks(pond) == living_after(result, old ponds, pond)
      and left_in(pond, result).size <= planned.count(visit => visit.to == pond)
  }

  var noted = List<Encounter>()
  for done, visit in planned {
    invariant every pond: Place { ponds.ducks(pond) == living_after(noted, old ponds, pond) }
    invariant every pond: Place {
      left_in(pond, noted).size <= planned[..done].count(earlier => earlier.to == pond)
    }

    entry = receive(visit, edit ponds, edit hatched, occasion, edit rng)
    proof visit_specs.one_more_visit(noted, entry, old ponds)
    noted.push(entry)
  }

  noted
}

// A visitor that's accepted leaves one duckling behind, which is a plain blend of the two families.
fn receive(
  visit: Visit,
  edit ponds: Ring,
  edit hatched: Size,
  occasion: Occasion,
  edit rng: Rng,
) -> Encounter {
  proved require ponds.has_distinct_ids() and ponds.has_ids_below(hatched)
  proved require not ponds.ducks(visit.from).is_empty() and not ponds.ducks(visit.to).is_empty()
  spec couple = visit.couple(old ponds)
  claim ponds.has_distinct_ids() and ponds.has_ids_below(hatched)

  // Every visit is noted, so no refusal is lost.
  claim result.pair == couple
    and result.from == visit.from
    and result.to == visit.to
    and occasion.governs(result)
    and result.ducklings.size <= 1
    and ponds.ducks(visit.to) == five_youngest((old ponds).ducks(visit.to) + result.ducklings)

  // A stranger leaves no trace in any pond, and a visitor changes only the pond that it visits.
  claim will_pair(couple.first, couple.second, occasion.temperament) or ponds == old ponds
  claim every pond: Place {
    pond == visit.to or ponds.ducks(pond) == (old ponds).ducks(pond)
  }

  pair = visit.couple(ponds)
  var ducklings = List<Duck>()
  if will_pair(pair.first, pair.second, occasion.temperament) {
    routine = heredity.blend(pair.first.routine, pair.second.routine, edit rng)
    ducklings.push(Duck { id: hatched, routine })
    hatched += 1
    ponds.admit(visit.to, ducklings)
  }

  occasion.note(visit.from, visit.to, pair, ducklings)
}
