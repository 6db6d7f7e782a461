import json
import random
import ./duck { Temperament }
import ./fixtures {
  after_short_game, any_turn, dancer, named, names_of, pair_named, play_short_game,
  save_before_history,
}
import ./valley { Valley }

// The short game, played right through or carried on from a save with no history.
fn either_short_game(is_carried_on: Bool) -> Valley {
  var game = if is_carried_on {
    json.decode<Valley>(save_before_history)
  } else {
    Valley(1, :choosy)
  }

  play_short_game(edit game, 6)
  game
}

fn ducks_in(line: [Kin]) -> List<Duck> { line.map(kin => kin.duck) }

fn told(parting: Parting) -> (Text?, Text, Text) {
  (parting.ancestor?.name(), names_of(ducks_in(parting.first)), names_of(ducks_in(parting.second)))
}

test "a duck's birth is where it hatched, and a founder has none" {
  game = after_short_game()
  birth = kin_of(game.notebook, named(game, "Gus")).birth else panic("Gus hatched")
  expect (birth.season, birth.to, birth.pair) == (1, :home, pair_named(game, "Pip Mabel"))
  expect kin_of(game.notebook, named(game, "Pip")).birth is none
}

test "how ducks of the short game parted" {
  game = either_short_game(each(false, true))
  (names, expected) = each(
    ("Lupin Kelda", (some("Pip"), "Pip Moss Wilf Lupin", "Pip Gus Rue Kelda")),
    ("Hazel Puck", (some("Hazel"), "Hazel", "Hazel Olive Puck")),
    ("Wren Gus", (none, "Wren", "Mabel Gus")),
    // Both their parents are shared, and Mabel was named after Pip.
    ("Fern Gus", (some("Mabel"), "Mabel Fern", "Mabel Gus")),
  )
  expect told(how_they_parted(game.notebook, pair_named(game, names))) == expected
}

fn hatching(first: Duck, second: Duck, duckling: Duck) -> Encounter {
  Encounter {
    season: 1,
    from: :home,
    to: :home,
    pair: Pair { first, second },
    ducklings: [duckling],
  }
}

test "a tie goes to the elder parent, whichever was chosen first" {
  (pip, mabel, otto) = (dancer(0, "bbbs"), dancer(1, "sbbb"), dancer(2, "wwww"))
  wren = dancer(3, "bbbb")
  notebook = [each(hatching(pip, mabel, wren), hatching(mabel, pip, wren))]
  expect told(how_they_parted(notebook, Pair { first: wren, second: otto }))
    == (none, "Pip Wren", "Otto")
}

test "an edited notebook in which a duck is its own grandparent still gives lines that end" {
  (pip, mabel, otto) = (dancer(0, "bbbb"), dancer(1, "bbbb"), dancer(2, "bbss"))
  notebook = [hatching(pip, otto, mabel), hatching(mabel, otto, pip)]
  parting = how_they_parted(notebook, Pair { first: pip, second: dancer(3, "wwww") })
  expect told(parting) == (none, "Pip Mabel Pip", "Wren")
}

// The rest is a slow model, which follows README.md's rules for families word for word.
fn model_birth(notebook: [Encounter], subject: Duck) -> Encounter? {
  notebook.first_where(entry => entry.ducklings.any(duckling => duckling.id == subject.id))
}

fn model_parents(notebook: [Encounter], subject: Duck) -> List<Duck> {
  birth = model_birth(notebook, subject) else return []
  [birth.pair.first, birth.pair.second]
}

fn model_ancestors(notebook: [Encounter], subject: Duck) -> List<Duck> {
  model_parents(notebook, subject).flat_map(parent => model_ancestors(notebook, parent)) + [subject]
}

fn model_line(notebook: [Encounter], subject: Duck, ancestor: Duck?) -> List<Kin> {
  own = Kin { duck: subject, birth: model_birth(notebook, subject) }
  if subject == ancestor { return [own] }
  qualifying = model_parents(notebook, subject)
    .filter(parent => ancestor is not some(shared) or model_ancestors(notebook, parent).has(shared))
  followed = qualifying.min_by(parent => (parent.differences(subject), parent.id)) else return [own]
  model_line(notebook, followed, ancestor) + [own]
}

test "any two ducks of a game parted as a slow model says" (seed: u32, temperament: Temperament) {
  var game = Valley(seed, temperament), rng = random.new(seed)
  founders = copy game.ring.ducks(:home)
  for _ in 0..40 { game.play(any_turn(game, edit rng)) }
  notebook = game.notebook
  everyone = founders + notebook.flat_map(entry => entry.ducklings)
  for _ in 0..10 {
    [first, second] = rng.sample(everyone, 2) else panic("there are four founders")
    others = model_ancestors(notebook, second)
    ancestor = model_ancestors(notebook, first).filter(one => others.has(one)).max_by(one => one.id)
    expect how_they_parted(notebook, Pair { first, second }) == Parting {
      ancestor,
      first: model_line(notebook, first, ancestor),
      second: model_line(notebook, second, ancestor),
    }
  }
}
