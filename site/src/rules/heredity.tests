import ./comparison { distance }
import ./fixtures { moves }

test "a slip makes exactly one difference" (inherited: Routine, seed: u32) {
  var rng = random.new(seed)
  expect distance(inherited, slip(inherited, edit rng)) == 1
}

test "a blend lies between its parents" (first: Routine, second: Routine, seed: u32) {
  var rng = random.new(seed)
  child = blend(first, second, edit rng)
  expect distance(first, child) + distance(child, second) == distance(first, second)
}

test "blends take after both parents" {
  var rng = random.new(1), seen = Set<List<Move>>()
  for _ in 0..100 { seen.add(blend(moves("bbww"), moves("sbwwb"), edit rng)) }
  expect seen == Set.of(["bbww", "sbww", "bbwwb", "sbwwb"].map(initials => moves(initials)))
}

test "slips lengthen, shorten and change a routine" {
  var rng = random.new(1), sizes = Set<Int>()
  for _ in 0..100 { sizes.add(slip(moves("bbwwss"), edit rng).size) }
  expect sizes == Set.of([5, 6, 7])
}

test "a clutch has two faithful ducklings, and none strays far" (parent: Routine, seed: u32) {
  var rng = random.new(seed)
  strayed = clutch(parent, parent, edit rng).map(child => distance(parent, child))
  expect strayed is [0, 0, 1, 1, 0..=2]
}

test "the last duckling of a clutch can stray by two moves" {
  var rng = random.new(1), strayed = Set<Int>()
  parent = moves("bbwwss")
  for _ in 0..20 {
    strayed.add(distance(parent, clutch(parent, parent, edit rng)[4]))
  }

  expect strayed.has(2)
}
