// Who descends from whom. The notebook has every hatching, with parents before their ducklings, so
// one pass through it follows a family however long that is.
import ./duck { Duck }
import ./encounter { Encounter }
import ./ring { Pair }

// A duck, and the courtship that it hatched from. A founder has none.
pub data Kin { duck: Duck, birth: Encounter? }

pub fn kin_of(notebook: [Encounter], subject: Duck) -> Kin {
  Kin { duck: subject, birth: notebook.last_where(entry => entry.ducklings.has(subject)) }
}

// A duck counts as its own ancestor.
fn ancestors_of(notebook: [Encounter], subject: Duck) -> Set<Duck> {
  var found = Set.of([subject])
  for entry in reverse notebook {
    if entry.ducklings.any(duckling => found.has(duckling)) {
      found.add(entry.pair.first)
      found.add(entry.pair.second)
    }
  }

  found
}

fn descendants_of(notebook: [Encounter], ancestor: Duck) -> Set<Duck> {
  var found = Set.of([ancestor])
  for entry in notebook {
    if found.has(entry.pair.first) or found.has(entry.pair.second) {
      for duckling in entry.ducklings { found.add(duckling) }
    }
  }

  found
}

// Ids go by the order of hatching.
fn last_shared_ancestor(notebook: [Encounter], pair: Pair) -> Duck? {
  others = ancestors_of(notebook, pair.second)
  var last: Duck? = none
  for ancestor in ancestors_of(notebook, pair.first) {
    if others.has(ancestor) and (last is not some(found) or ancestor.id > found.id) {
      last = ancestor
    }
  }

  last
}

// Each line ends with one of the two ducks. It begins with their ancestor, or else with a founder.
pub data Parting { ancestor: Duck?, first: List<Kin>, second: List<Kin> }

pub fn how_they_parted(notebook: [Encounter], pair: Pair) -> Parting {
  ancestor = last_shared_ancestor(notebook, pair)
  heirs = if ancestor is some(shared) { descendants_of(notebook, shared) } else { Set<Duck>() }
  Parting {
    ancestor,
    first: line_to(notebook, pair.first, ancestor, heirs),
    second: line_to(notebook, pair.second, ancestor, heirs),
  }
}

fn line_to(notebook: [Encounter], subject: Duck, ancestor: Duck?, heirs: Set<Duck>) -> List<Kin> {
  var line = List<Kin>(), reached = subject
  for entry in reverse notebook {
    if not entry.ducklings.has(reached) { continue }
    line.push(Kin { duck: reached, birth: entry })
    if reached == ancestor { return line.reversed() }
    reached = parent_to_follow(reached, entry.pair, heirs)
  }

  line.push(Kin { duck: reached, birth: none })
  line.reversed()
}

// With no shared ancestor there are no heirs, and so neither parent comes first on that count.
fn parent_to_follow(duckling: Duck, parents: Pair, heirs: Set<Duck>) -> Duck {
  Pair { first, second } = parents
  is_first = if heirs.has(first) != heirs.has(second) {
    heirs.has(first)
  } else {
    (duckling.differences(first), first.id) < (duckling.differences(second), second.id)
  }

  if is_first { first } else { second }
}
