// How a duckling comes by its routine.
import random { Rng }
import ./comparison { line_up }
import ./routine { Move, Routine, longest, shortest }

// Keeps the moves that the parents share, and takes each of the others from either one.
pub fn blend(first: Routine, second: Routine, edit rng: Rng) -> Routine {
  var moves = List<Move>()
  for beat in line_up(first, second) {
    inherited = if rng.chance(0.5) { beat.first() } else { beat.second() }
    if inherited is some(move) { moves.push(move) }
  }

  // A mix can come out too long or too short to dance. That duckling takes after one parent.
  Routine.of(moves) else first
}

// Adds, drops or changes one move. A change is as likely as the other two together.
pub fn slip(inherited: Routine, edit rng: Rng) -> Routine {
  var moves: List<Move> = inherited
  match rng.below(4) {
    0 if moves.size < longest => moves.insert(rng.below(moves.size + 1), any_move(edit rng))
    1 if moves.size > shortest => _ = moves.remove(rng.below(moves.size))
    else => {
      at = rng.below(moves.size)
      moves[at] = other_move(moves[at], edit rng)
    }
  }

  moves
}

fn any_move(edit rng: Rng) -> Move { Move.all[rng.below(Move.all.size)] }

fn other_move(move: Move, edit rng: Rng) -> Move {
  Move.all[(Int(move) + rng.between(1, Move.all.size - 1)) % Move.all.size]
}

// Every clutch has two faithful ducklings, two with one slip and one with two, so there's always
// both a safe choice and a bold one.
const slips_by_duckling = [0, 0, 1, 1, 2]

pub fn clutch(first: Routine, second: Routine, edit rng: Rng) -> List<Routine> {
  claim result.size == slips_by_duckling.size

  var routines = List<Routine>()
  for slips in slips_by_duckling {
    var inherited = blend(first, second, edit rng)
    for _ in 0..slips { inherited = slip(inherited, edit rng) }
    routines.push(inherited)
  }

  routines
}

// The first four ducks. Two of them dance just alike, so even fussy ducks can make a start.
pub fn founders(edit rng: Rng) -> List<Routine> {
  var moves: List<Move> = [:bob, :bob, :whistle, :whistle, :splash, :splash]
  rng.shuffle(edit moves)
  ancestral: Routine = moves
  [ancestral, slip(ancestral, edit rng), ancestral, slip(ancestral, edit rng)]
}
