// How particular the ducks are now, and were at each courtship.
//
// It would be plainer for each entry of the notebook to name its temperament, but a save from
// before there were changes names only the valley's. So a save only says where a temperament
// differs from the first one: `Valley.changed_from` has the first while the ducks have another, and
// `Encounter.changed_to` has that other. With both left out, everything went by the valley's own.
// So such a save needs no upgrade, and a change never has to rewrite the notebook.
part of valley

pub fn Valley.first_temperament(self) -> Temperament { @changed_from else @temperament }

// How particular the ducks were when this courtship took place.
pub fn Valley.temperament_of(self, entry: Encounter) -> Temperament {
  entry.went_by(@first_temperament())
}

// When a courtship would take place now, and by which temperament.
fn Valley.occasion(self) -> Occasion {
  changed_to = if @changed_from is none { none } else { some(@temperament) }
  Occasion { season: @season, temperament: @temperament, changed_to }
}

// A waiting clutch rules this out, so a season always ends with the temperament of its nest.
pub fn Valley.change_temperament(edit self, chosen: Temperament) {
  claim if old @nest is not none or chosen == old @temperament {
    identical(self, old self)
  } else {
    @temperament == chosen
  }

  // It moves no duck, alters no routine, passes no season, and neither wins nor undoes a win.
  claim @ring == old @ring and @season == old @season and @completed_in == old @completed_in
  claim @nest == old @nest and @notebook == old @notebook and @carries_on_from(old self)

  // Nor is it a way to try for a better clutch.
  claim every pair: Pair { @clutch_of(pair) == (old self).clutch_of(pair) }

  if @nest is not none or chosen == @temperament { return }
  first = @first_temperament()
  @temperament = chosen
  @changed_from = if chosen == first { none } else { first }
}
