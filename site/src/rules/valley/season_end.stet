// What follows once the player has settled a brood, or let the clutch go.
part of valley

// The brood settles, the visitors fly, the ring is judged, and the history gains the season.
fn Valley.end_season(edit self, kept: [Size], pond: Place) {
  proved require @nest is not none and @brood(kept).size <= largest_brood
  claim @is_a_season_after(old self) and @carries_on_from(old self)
  claim every place: Place {
    brood = if place == pond { (old @brood(kept))[..] } else { [] }
    @ring.ducks(place)
        == five_youngest((old @ring).ducks(place) + brood + left_in(place, @noted_since(old self)))
      and left_in(place, @noted_since(old self)).size <= 2
  }

  // Every planned visit is received and noted, in turn, and its ducks live in their ponds then.
  claim any visitors.plan(ponds, _) returned planned {
    follows(@noted_since(old self), planned)
      and were_residents(@noted_since(old self), ponds)
      and every place: Place {
        brood = if place == pond { (old @brood(kept))[..] } else { [] }
        ponds.ducks(place) == five_youngest((old @ring).ducks(place) + brood)
      }
  }

  // The history has the very brood that was kept, and the pond that it went to.
  claim @history().endings.last() is some(ending)
    and ending.pond == pond
    and ending.brood(@notebook) == old @brood(kept)
  claim @past_temperaments().last() == @temperament

  // The history only leads to the ponds again once it has this season's ending. No method can be
  // called until then, since each relies on that, so these come first.
  if @recorded is none { @recorded = @history() }
  var rng = @luck()
  (settlers, occasion) = (@brood(kept), @occasion())

  @ring.admit(pond, settlers)
  @nest = none
  planned_visits = visitors.plan(@ring, edit rng)
  noted = visits.receive_all(planned_visits, edit @ring, edit @hatched, occasion, edit rng)
  ending = Ending { nest_at: @notebook.size - 1, visits: noted.size, pond, kept }
  @notebook.extend(noted)
  if @completed_in is none and @ring.is_complete(@temperament) { @completed_in = @season }
  @season += 1

  prove ending.brood(@notebook) == settlers
  prove every place: Place {
    @ring.ducks(place) == five_youngest(
      (old @ring).ducks(place)
        + (if place == pond { settlers[..] } else { [] })
        + left_in(place, noted)
    )
  }

  prove every place: Place {
    @ring.ducks(place)
      == five_youngest((old @ring).ducks(place) + ending.newcomers(@notebook, place))
  }

  edit past = @recorded else panic("a history was begun above")
  past.endings.push(ending)
  proof history.still_accounts_for(old @history(), old @notebook, old @ring, past, @notebook, @ring)
}

// However a season ends, its visitors fly, and only then is the ring judged.
spec fn Valley.is_a_season_after(self, earlier: Valley) -> Bool {
  first_completed = if earlier.completed_in is none and @ring.is_complete(@temperament) {
    some(earlier.season)
  } else {
    earlier.completed_in
  }

  @nest is none
    and @season == earlier.season + 1
    and keeps(@notebook, earlier.notebook)
    and are_visits_of(@noted_since(earlier), earlier.season)
    and @noted_since(earlier).size == min(3, settled_borders(@ring))
    and @completed_in == first_completed
}
