import ../rules/fixtures { dancer }
import ./point { at }

test "a duck flies to its cue and lands, and goes once it has none" {
  var sprites = List<Sprite>()
  cue = Cue { duck: dancer(0, "bbbb"), position: at(0.0, 0.0), size: 1.0 }
  advance(edit sprites, [cue], 0.05)

  moved = Cue { ..cue, position: at(-300.0, 0.0) }
  for _ in 0..10 { advance(edit sprites, [moved], 0.05) }
  expect sprites[0].altitude > 20.0 and sprites[0].facing < 0.0
  for _ in 0..60 { advance(edit sprites, [moved], 0.05) }
  expect sprites[0].altitude < 1.0 and sprites[0].position.distance_to(moved.position) < 1.0

  for _ in 0..40 { advance(edit sprites, [], 0.05) }
  expect sprites.is_empty()
}
