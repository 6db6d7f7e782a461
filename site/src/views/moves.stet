// Shows moves as tiles. Each has its own icon, so they can be told apart without their colors.
import icons { Icon }
import ../rules/routine { Move }

table icon_of(move: Move) -> icons.Drawing {
  :bob     => icons.chevrons_down
  :whistle => icons.music
  :splash  => icons.droplet
}

pub view Tile(move: Move) {
  <span class="tile {move.name}" role="img" aria-label={move.name}>
    <Icon name={icon_of(move)}/>
  </span>
}

pub view Tiles(moves: [Move]) {
  <span class="tiles">
    for index, move in moves key index { <Tile move={move}/> }
  </span>
}

pub view Legend() {
  <p class="legend" aria-hidden="true">
    for move in Move.all { <span><Tile move={move}/>{move.name}</span> }
  </p>
}
