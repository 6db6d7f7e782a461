// A duck is colored by its routine, so that families that dance alike look alike.
import ../rules/routine { Move }

pub data Color { red: F64, green: F64, blue: F64 }

pub fn Color.css(self) -> Text { "rgb({@red.round()} {@green.round()} {@blue.round()})" }

// style.css gives the moves these same colors.
pub table color_of(move: Move) -> Color {
  :bob     => Color { red: 232.0, green: 141.0, blue: 18.0 }
  :whistle => Color { red: 146.0, green: 80.0, blue: 200.0 }
  :splash  => Color { red: 10.0, green: 138.0, blue: 150.0 }
}

const cream = Color { red: 252.0, green: 244.0, blue: 224.0 }

// An even mix of moves gives cream. The more a move has over its third, the more its color shows.
pub fn tint(moves: [Move]) -> Color {
  var mixed = cream
  for move in Move.all {
    share = F64(moves.count(made => made == move)) / F64(moves.size)
    strength = ((share - 1.0 / 3.0) * 2.2).clamp(0.0, 1.0)
    mixed.red += (color_of(move).red - mixed.red) * strength
    mixed.green += (color_of(move).green - mixed.green) * strength
    mixed.blue += (color_of(move).blue - mixed.blue) * strength
  }

  mixed
}

expect tint([:bob, :whistle, :splash]) == cream
expect tint([:splash, :splash]) == color_of(:splash)
