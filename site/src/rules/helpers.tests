import ./duck { Duck }
import ./routine { Move }

// Reads a routine from its moves' initials, such as "bbws".
pub fn moves(initials: Str) -> List<Move> {
  initials.bytes.map(initial => match initial {
    'b' => Move.bob
    'w' => Move.whistle
    's' => Move.splash
    else => panic("there's no such move")
  })
}

pub fn dancer(id: Size, initials: Str) -> Duck { Duck { id, routine: moves(initials) } }
