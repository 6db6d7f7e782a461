// Who descends from whom. The notebook has every hatching, with parents before their ducklings, so
// one pass through it follows a family however long that is.
import ./duck { Duck }
import ./encounter { Encounter }
import ./ring { Pair }

// A duck, and the courtship that it hatched from. A founder has none.
pub data Kin { duck: Duck, birth: Encounter? }

spec fn Kin.is_noted_in(self, notebook: [Encounter]) -> Bool {
  @birth is not some(entry) or (notebook.has(entry) and entry.ducklings.has(@duck))
}

spec fn Kin.is_duckling_of(self, parent: Duck) -> Bool {
  @birth is some(entry) and (entry.pair.first == parent or entry.pair.second == parent)
}

// Whether each step goes from a real parent to its duckling, and the last one reaches this duck.
spec fn is_line_to(line: [Kin], subject: Duck, notebook: [Encounter]) -> Bool {
  line.last()?.duck == subject and every at, kin in line {
    kin.is_noted_in(notebook) and (at == 0 or kin.is_duckling_of(line[at - 1].duck))
  }
}

// A duck counts as its own ancestor.
spec fn descends(subject: Duck, ancestor: Duck, notebook: [Encounter]) -> Bool {
  decreases notebook.size

  last = notebook.last() else return subject == ancestor
  earlier = notebook[..notebook.size - 1]
  descends(subject, ancestor, earlier)
    or (last.ducklings.has(subject)
      and (descends(last.pair.first, ancestor, earlier)
        or descends(last.pair.second, ancestor, earlier)))
}

pub fn kin_of(notebook: [Encounter], subject: Duck) -> Kin {
  claim result.duck == subject and result.is_noted_in(notebook)
  claim (result.birth is none) == every entry in notebook { not entry.ducklings.has(subject) }

  Kin { duck: subject, birth: notebook.last_where(entry => entry.ducklings.has(subject)) }
}

fn ancestors_of(notebook: [Encounter], subject: Duck) -> Set<Duck> {
  claim every ancestor: Duck {
    result.has(ancestor) == descends(subject, ancestor, notebook)
  }

  var found = Set.of([subject])
  for at, entry in reverse notebook {
    invariant every ancestor: Duck {
      descends(subject, ancestor, notebook) == any known: Duck {
        found.has(known) and descends(known, ancestor, notebook[..at])
      }
    }

    if entry.ducklings.any(duckling => found.has(duckling)) {
      found.add(entry.pair.first)
      found.add(entry.pair.second)
    }
  }

  found
}

fn descendants_of(notebook: [Encounter], ancestor: Duck) -> Set<Duck> {
  var found = Set.of([ancestor])
  for entry in notebook {
    if found.has(entry.pair.first) or found.has(entry.pair.second) {
      for duckling in entry.ducklings { found.add(duckling) }
    }
  }

  found
}

spec fn is_shared(ancestor: Duck, pair: Pair, notebook: [Encounter]) -> Bool {
  descends(pair.first, ancestor, notebook) and descends(pair.second, ancestor, notebook)
}

// Ids go by the order of hatching.
spec fn is_last_shared(ancestor: Duck?, pair: Pair, notebook: [Encounter]) -> Bool {
  (ancestor is not some(named) or is_shared(named, pair, notebook)) and every other: Duck {
    not is_shared(other, pair, notebook) or (ancestor is some(named) and other.id <= named.id)
  }
}

fn last_shared_ancestor(notebook: [Encounter], pair: Pair) -> Duck? {
  claim is_last_shared(result, pair, notebook)

  others = ancestors_of(notebook, pair.second)
  var last: Duck? = none
  for ancestor in ancestors_of(notebook, pair.first) {
    if others.has(ancestor) and (last is not some(found) or ancestor.id > found.id) {
      last = ancestor
    }
  }

  last
}

// Each line ends with one of the two ducks. It begins with their ancestor, or else with a founder.
pub data Parting { ancestor: Duck?, first: List<Kin>, second: List<Kin> }

pub fn how_they_parted(notebook: [Encounter], pair: Pair) -> Parting {
  claim is_last_shared(result.ancestor, pair, notebook)
  claim is_line_to(result.first, pair.first, notebook)
    and is_line_to(result.second, pair.second, notebook)

  ancestor = last_shared_ancestor(notebook, pair)
  heirs = if ancestor is some(shared) { descendants_of(notebook, shared) } else { Set<Duck>() }
  Parting {
    ancestor,
    first: line_to(notebook, pair.first, ancestor, heirs),
    second: line_to(notebook, pair.second, ancestor, heirs),
  }
}

fn line_to(notebook: [Encounter], subject: Duck, ancestor: Duck?, heirs: Set<Duck>) -> List<Kin> {
  claim is_line_to(result, subject, notebook)

  var line = List<Kin>(), reached = subject
  for entry in reverse notebook {
    invariant (line.first()?.duck else reached) == subject
    invariant every at, kin in line {
      kin.is_noted_in(notebook)
        and kin.is_duckling_of(if at + 1 < line.size { line[at + 1].duck } else { reached })
    }

    if not entry.ducklings.has(reached) { continue }
    line.push(Kin { duck: reached, birth: entry })
    if reached == ancestor { return line.reversed() }
    reached = parent_to_follow(reached, entry.pair, heirs)
  }

  line.push(Kin { duck: reached, birth: none })
  line.reversed()
}

// With no shared ancestor there are no heirs, and so neither parent comes first on that count.
fn parent_to_follow(duckling: Duck, parents: Pair, heirs: Set<Duck>) -> Duck {
  Pair { first, second } = parents
  is_first = if heirs.has(first) != heirs.has(second) {
    heirs.has(first)
  } else {
    (duckling.differences(first), first.id) < (duckling.differences(second), second.id)
  }

  if is_first { first } else { second }
}
