import ./duck { Duck }
import ./place { Place }
import ./ring { Ring }
import ./routine { Move }

// Reads a routine from its moves' initials, such as "bbws".
pub fn moves(initials: Str) -> List<Move> {
  initials.bytes.map(initial => match initial {
    'b' => Move.bob
    'w' => Move.whistle
    's' => Move.splash
    else => panic("there's no such move")
  })
}

pub fn dancer(id: Size, initials: Str) -> Duck { Duck { id, routine: moves(initials) } }

// Fills the ponds from west to east. Each text has a pond's routines, and ids count up from 0.
pub fn ring_of(ponds: [Str]) -> Ring {
  var filled = Ring(), id: Size = 0
  for at, pond in ponds {
    for initials in pond.words() {
      filled.admit(Place.all[at], [dancer(id, initials)])
      id += 1
    }
  }

  filled
}
