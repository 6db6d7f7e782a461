// The player's turns. Each season they pair two ducks, and settle a brood from their clutch.
part of valley

// All that a player can do to a valley. A `nest` is the clutch that they were shown.
pub type Turn =
  | court(Place, Pair)
  | settle(nest: Encounter, ids: List<Size>, place: Place)
  | release(nest: Encounter)
  | change(Temperament)

// Whether the player saw this duck, and chose to send it to this pond.
spec fn Turn.sends(self, duckling: Duck, pond: Place) -> Bool {
  self is :settle(nest, ids, place)
    and nest.ducklings.has(duckling)
    and ids.has(duckling.id)
    and pond == place
}

// Another tab may have played on, or started a new valley, since the turn's choices were shown.
pub fn Valley.play(edit self, turn: Turn) {
  claim @carries_on_from(old self)

  // No duck moves into a pond unless the player sent it there, or it's a visitor's duckling.
  claim every pond: Place {
    every resident in @ring.ducks(pond) {
      (old @ring).ducks(pond).has(resident)
        or turn.sends(resident, pond)
        or (@season > old @season and left_in(pond, @noted_since(old self)).has(resident))
    }
  }

  // No clutch is lost, and no season passes, by a choice that was made about another clutch.
  claim if (old @nest is not none and @nest != old @nest) or @season != old @season {
    turn is :settle(nest, _, _) | :release(nest) and old @nest == nest
  }

  // The ducks only become more or less particular when the player says so.
  claim turn is :change(_) or @temperament == old @temperament

  // A turn that fits the valley is taken.
  claim match turn {
    :court(place, pair) => if old @can_court(place, pair) {
      @nest?.pair == pair or @notes_refusal(place, pair)
    }
    :settle(nest, ids, place) => if old @nest == nest and old @can_settle(ids, place) {
      @is_a_season_after(old self)
        and every duckling in old @brood(ids) { @ring.ducks(place).has(duckling) }
    }
    :release(nest) => if old @nest == nest { @is_a_season_after(old self) }
    :change(chosen) => if old @nest is none { @temperament == chosen }
  }

  match turn {
    :court(place, pair) => @court(place, pair)
    :settle(nest, ids, place) => if @nest == nest { @settle(ids, place) }
    :release(nest) => if @nest == nest { @release() }
    :change(chosen) => @change_temperament(chosen)
  }
}

pub fn Valley.can_court(self, place: Place, pair: Pair) -> Bool {
  // Any two ducks of a pond may court, unless a clutch is waiting.
  spec are_residents = every suitor in [pair.first, pair.second] { @ring.ducks(place).has(suitor) }
  claim result == (are_residents and pair.first != pair.second and @nest is none)

  residents = @ring.ducks(place)
  @nest is none
    and pair.first != pair.second
    and residents.has(pair.first)
    and residents.has(pair.second)
}

// Whether these two ducks have refused each other in this pond this season, whichever asked.
spec fn Valley.notes_refusal(self, place: Place, pair: Pair) -> Bool {
  any entry in @notebook {
    entry.is_refusal()
      and entry.season == @season
      and entry.from == place
      and entry.to == place
      and (entry.pair == pair or entry.pair == Pair { first: pair.second, second: pair.first })
  }
}

// The ducklings that this pair would hatch, if they nested now.
fn Valley.clutch_of(self, pair: Pair) -> List<Duck> {
  var rng = @luck()
  numbered(heredity.clutch(pair.first.routine, pair.second.routine, edit rng), @hatched)
}

// Introduces two ducks of one pond, who nest if they're willing. A refusal costs no time.
pub fn Valley.court(edit self, place: Place, pair: Pair) {
  spec is_willing = will_pair(pair.first, pair.second, old @temperament)
  claim if not old @can_court(place, pair) {
    identical(self, old self)
  } else if is_willing {
    @nest is some(nest)
      and @notebook == old @notebook + [nest]
      and nest.pair == pair
      and nest.season == @season
      and nest.from == place
      and nest.to == place
      and nest.ducklings.size == 5
      and nest.ducklings == old @clutch_of(pair)
  } else {
    @nest is none and @notes_refusal(place, pair)
  }

  // A refusal leaves the luck alone, so one that a change brought about alters no clutch.
  claim is_willing or every other: Pair { @clutch_of(other) == (old self).clutch_of(other) }

  // A refusal that's repeated in a season is noted once.
  claim @notebook.size <= old @notebook.size + 1
  claim if not is_willing and old @notes_refusal(place, pair) { identical(self, old self) }
  claim @ring == old @ring and @season == old @season and @carries_on_from(old self)

  if not @can_court(place, pair) { return }
  var entry = @occasion().note(place, place, pair, [])
  if will_pair(pair.first, pair.second, @temperament) {
    entry.ducklings = @clutch_of(pair)
    @hatched += entry.ducklings.size
    @nest = entry
  } else if @notebook.any(earlier => entry.repeats(earlier)) {
    return
  }

  @notebook.push(entry)
  if @recorded is some(past) {
    proof history.seasons_stay(past, old @notebook, past, @notebook, past.endings.size)
  }
}

// The nest's ducklings that have these ids.
pub fn Valley.brood(self, ids: [Size]) -> List<Duck> {
  claim every chosen in result {
    @nest is some(nest) and nest.ducklings.has(chosen) and ids.has(chosen.id)
  }

  claim if @nest is some(nest) {
    every duckling in nest.ducklings { result.has(duckling) == ids.has(duckling.id) }
  }

  claim are_distinct(result)

  nest = @nest else return []
  nest.ducklings.filter(duckling => ids.has(duckling.id))
}

pub fn Valley.can_settle(self, ids: [Size], place: Place) -> Bool {
  claim result
    == (@nest is some(nest)
      and nest.to.can_send_to(place)
      and 2 <= nest.ducklings.count(duckling => ids.has(duckling.id)) <= 3)

  nest = @nest else return false
  nest.to.can_send_to(place) and smallest_brood <= @brood(ids).size <= largest_brood
}

// Moves the chosen ducklings into a pond, lets the rest fly away, and ends the season.
pub fn Valley.settle(edit self, ids: [Size], place: Place) {
  spec is_allowed = old @can_settle(ids, place)
  spec chosen = old @brood(ids)
  claim if is_allowed { @is_a_season_after(old self) } else { identical(self, old self) }
  claim @carries_on_from(old self)

  // Just the chosen ducklings arrive, in the chosen pond. Any other newcomer is a visitor's.
  claim if is_allowed {
    every pond: Place {
      brood = if pond == place { chosen[..] } else { [] }
      @ring.ducks(pond)
        == five_youngest((old @ring).ducks(pond) + brood + left_in(pond, @noted_since(old self)))
    }
  }

  // The season's visitors never crowd out a duckling that the player has just chosen.
  claim if is_allowed {
    every duckling in chosen { @ring.ducks(place).has(duckling) }
  }

  if not @can_settle(ids, place) { return }
  @end_season(ids, place)
}

// Lets the whole clutch fly away. That still takes the season, so a second try isn't free.
pub fn Valley.release(edit self) {
  claim @nest is none and @carries_on_from(old self)
  claim if old @nest is none { identical(self, old self) } else { @is_a_season_after(old self) }

  // None of the clutch stays, so any newcomer is a visitor's.
  claim every pond: Place {
    @ring.ducks(pond) == living_after(@noted_since(old self), old @ring, pond)
  }

  nursery = @nest?.to else return
  prove @brood([]).is_empty()
  @end_season([], nursery)
}
